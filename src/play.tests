// These tests play the whole program, from its command line, on a simulated machine.
import io
import random
import extra/tui
import server/scenarios {
  HostProcess, becomes_true, read_file, read_file_bytes, set_disk_fault, start_command, write_file,
}
import ./app { App }
import ./face { Face }
import ./litter
import ./main
import ./samples { first_nine }
import ./screens { pictures_in_gallery, pictures_of, pictures_on }

fn screen_of(program: HostProcess) -> Text {
  var pane = tui.Pane.new(80, 24, 0)
  _ = pane.push(program.terminal_output().bytes)
  pane.frame(0).text()
}

// Starts the program, and waits for its first screen, which comes before the first blink.
fn start_faces(arguments: Str) -> HostProcess {
  program = start_command(arguments, has_terminal: true)
  expect becomes_true(500ms, () => screen_of(program).contains("Gen 1"))
  program
}

// Waits out a blink, if there is one.
fn comes_to_show(program: HostProcess, expected: App) -> Bool {
  pictures = pictures_of(expected.current().litter.faces)
  becomes_true(1s, () => pictures_on(screen_of(program)) == pictures)
}

test "a seed and the keys decide the faces, however long the player waits" with scenarios {
  seed: u64 = each(0, 7, u64.max_value())
  pause = each(0s, 3s)
  scenarios.run(main.main, autostart: false, () => {
    program = start_faces("--seed {seed}")
    var expected = App.new(seed)
    expect comes_to_show(program, expected)
    for _ in 0..2 {
      scenarios.wait(pause)
      program.type_text("27 ")
      expected.toggle_star(1)
      expected.toggle_star(6)
      expect expected.breed() and comes_to_show(program, expected)
    }
  })
}

test "another seed, or none, gives other faces" with scenarios {
  (first, second) = each(("--seed 7", "--seed 8"), ("", ""))
  scenarios.run(main.main, autostart: false, () => {
    one = pictures_on(screen_of(start_faces(first)))
    other = pictures_on(screen_of(start_faces(second)))
    expect one.all(picture => not other.has(picture))
  })
}

test "a seed that isn't a whole number is refused" with scenarios {
  seed = each("x", "-1", "18446744073709551616")
  scenarios.run(main.main, autostart: false, () => {
    program = start_command("--seed={seed}", has_terminal: true)
    expect program.wait_for_exit(1s) == 2 and program.terminal_output().contains("--seed")
  })
}

// Types the keys, and waits for the screen to say this.
fn press(program: HostProcess, keys: Str, words: Str) {
  program.type_text(keys)
  expect becomes_true(3s, () => screen_of(program).contains(words))
}

test "the example in README.md saves the portrait that it shows" with scenarios {
  portrait = [
    `    _[###########]_`,
    `    |  ~~~   ~~~  |`,
    `  (.|   ^     ^   |.)`,
    `    |     \_/     |`,
    `    |   .:.:.:.   |`,
    `    |     '-'     |`,
    `     \___________/`,
  ]

  scenarios.run(main.main, autostart: false, () => {
    press(start_faces("--seed 7"), "27 s3", "Saved face 3 as face-1.txt.")
    expect read_file("face-1.txt") == portrait.join("\n") + "\n"
  })
}

fn expect_gallery(program: HostProcess, faces: [Face?]) {
  expect becomes_true(1s, () => pictures_on(screen_of(program)) == pictures_in_gallery(faces))
  expect not screen_of(program).contains("★")
}

// What 2, 7 and Space give with seed 7.
fn litter_a() -> App {
  var app = App.new(7)
  app.toggle_star(1)
  app.toggle_star(6)
  expect app.breed()
  app
}

test "the gallery outlasts a kill or a power cut, and its faces breed in the next run"
    with scenarios {
  is_power_cut = each(false, true)
  scenarios.run(main.main, autostart: false, () => {
    a = litter_a().current().litter.faces
    first = start_faces("--seed 7")
    press(first, "27 s7k7bk4ggf3g2g b bgd2gk5", "Kept face 5 in place 2.")
    if is_power_cut { scenarios.power_loss() } else { first.signal(:kill) }

    second = start_faces("--seed 8")
    expect comes_to_show(second, App.new(8))
    press(second, "g", "Gallery")
    expect_gallery(second, [a[6], a[4]])
    press(second, "s1", "Saved face 1 as face-2.txt")
    expect read_file("face-2.txt") == read_file("face-1.txt")

    press(second, "1 ", " Gen 2  ")
    var rng = random.new(8)
    _ = litter.strangers(edit rng)
    children = pictures_of(litter.breed([a[6]], :lively, edit rng).faces)
    expect becomes_true(1s, () => pictures_on(screen_of(second)) == children)
  })
}

test "a face's return outlasts a kill or a power cut, but a drop is forgotten" with scenarios {
  is_power_cut = each(false, true)
  scenarios.run(main.main, autostart: false, () => {
    nine = first_nine(7)
    first = start_faces("--seed 7")
    press(first, "s2k1k2k3g23d2uud1d3uud2d1dugu27 gu", "Gen 2  Brought the face back to place 2.")
    if is_power_cut { scenarios.power_loss() } else { first.signal(:kill) }

    second = start_faces("--seed 8")
    press(second, "g", "Gallery")
    expect_gallery(second, [none, nine[1], nine[2]])
    press(second, "s2", "Saved face 2 as face-2.txt")
    expect read_file("face-2.txt") == read_file("face-1.txt")
    second.type_text("d3q")
    expect second.wait_for_exit(1s) == 0

    third = start_faces("--seed 7")
    press(third, "gu", "There's no drop to take back.")
    expect_gallery(third, [none, nine[1]])
  })
}

test "two runs share a gallery, and neither drops a face that it hasn't shown" with scenarios {
  scenarios.run(main.main, autostart: false, () => {
    (first, second) = (start_faces("--seed 7"), start_faces("--seed 8"))
    press(first, "k1", "in place 1.")
    press(second, "k1", "in place 2.")
    for program in [first, second] {
      press(program, "g", "Gallery")
      expect_gallery(program, [first_nine(7)[0], first_nine(8)[0]])
    }

    press(second, "d1gk3", "Kept face 3 in place 1.")
    expect_gallery(first, [first_nine(7)[0], first_nine(8)[0]])
    press(first, "d1", "already dropped")
    press(second, "g", "Gallery")
    for program in [first, second] {
      expect_gallery(program, [first_nine(8)[2], first_nine(8)[0]])
    }
  })
}

test "three runs that keep three faces each, all at once, fill the gallery" with scenarios {
  scenarios.run(main.main, autostart: false, () => {
    seeds: List<u64> = [7, 8, 9]
    programs = seeds.map(seed => start_faces("--seed {seed}"))
    for program in programs { program.type_text("k1k2k3") }
    for program in programs { press(program, "", "Kept face 3") }
    press(programs[0], "g", "Gallery")
    kept = pictures_of(seeds.flat_map(seed => copy first_nine(seed)[..3])).sorted()
    expect becomes_true(1s, () => pictures_on(screen_of(programs[0])).sorted() == kept)
  })
}

test "a run that finds the gallery overwritten says so, breeds, and leaves it" with scenarios {
  scenarios.run(main.main, autostart: false, () => {
    first = start_faces("--seed 7")
    first.type_text("k1q")
    expect first.wait_for_exit(1s) == 0 and read_file_bytes("kept-faces.dat") is not none
    write_file("kept-faces.dat", "hello")

    second = start_faces("--seed 7")
    press(second, "g", "The gallery can't be read")
    press(second, "k", "Keep which face?")
    press(second, "1", "The gallery can't be read")
    second.type_text("27 ")
    expect comes_to_show(second, litter_a())
    second.type_text("q")
    expect second.wait_for_exit(1s) == 0 and read_file("kept-faces.dat") == "hello"
  })
}

const glance = 100ms

// Watches the screen until it says this, and expects that to go 4 s later, to within a glance.
fn expect_for_4_seconds(program: HostProcess, words: Str) {
  for _ in 0..300 {
    if screen_of(program).contains(words) { break }
    scenarios.wait(glance)
  }

  scenarios.wait(4s - glance * 2)
  expect screen_of(program).contains(words)
  scenarios.wait(glance * 3)
  expect screen_of(program).contains("1-9 pick")
}

test "a keep or a save that stalls and then fails says why for 4 s" with scenarios {
  (keys, words) = each(("k1", "can't be stored"), ("s1", "Not saved"))
  scenarios.run(main.main, autostart: false, () => {
    program = start_faces("--seed 7")
    set_disk_fault(:stalled("."))
    program.type_text(keys)
    scenarios.wait(4500ms)
    set_disk_fault(:full)
    expect_for_4_seconds(program, words)
  })
}

test "a u that waits in vain for another run says so for 4 s" with scenarios {
  keys = each("u", "uu")
  scenarios.run(main.main, autostart: false, () => {
    program = start_faces("--seed 7")
    press(program, "k1gd1", "Dropped")
    _lock = scenarios.main_host().run_function(() => io.lock("./"))
    program.type_text(keys)
    expect_for_4_seconds(program, "it's busy")
  })
}

// Keys that wait for the disk, and the message that they end with.
table SlowCommand | keys: Str | words: Str {
  save            | "s3"      | "Saved face 3"
  keep            | "k3"      | "Kept face 3"
  keep_again      | "k1"      | "already kept"
  drop            | "gd1"     | "Dropped the face"
  take_back       | "gu"      | "Brought the face back"
  several         | "k3k4k5"  | "Kept face 5"
  then_a_quick    | "k3b"     | "first generation"
  then_with_alt   | "k3\x1bx" | "Kept face 3"
}

test "any message stays for 4 s from when it appears, however slow the disk was" with scenarios {
  command = each(SlowCommand.all)
  sync_time = each(300ms, 4500ms)
  scenarios.run(main.main, autostart: false, () => {
    program = start_faces("--seed 7")
    press(program, "k1k2gd2g", "Gen 1  1-9 pick")
    scenarios.wait(1s)
    set_disk_fault(:slow(sync_time))
    program.type_text(command.keys)
    expect_for_4_seconds(program, command.words)
  })
}
