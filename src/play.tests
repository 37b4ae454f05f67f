// These tests play the whole program, from its command line, on a simulated machine.
import extra/tui
import server/scenarios { HostProcess, becomes_true, start_command }
import ./app { App }
import ./main
import ./screens { pictures_of, pictures_on }

fn screen_of(program: HostProcess) -> Text {
  var pane = tui.Pane.new(80, 24, 0)
  _ = pane.push(program.terminal_output().bytes)
  pane.frame(0).text()
}

// Starts the program, and waits for its first screen, which comes before the first blink.
fn start_faces(arguments: Str) -> HostProcess {
  program = start_command(arguments, has_terminal: true)
  expect becomes_true(500ms, () => screen_of(program).contains("Gen 1"))
  program
}

// Waits out a blink, if there is one.
fn comes_to_show(program: HostProcess, expected: App) -> Bool {
  pictures = pictures_of(expected.current().litter.faces)
  becomes_true(1s, () => pictures_on(screen_of(program)) == pictures)
}

test "a seed and the keys decide the faces, however long the player waits" with scenarios {
  seed: u64 = each(0, 7, u64.max_value())
  pause = each(0s, 3s)
  scenarios.run(main.main, autostart: false, () => {
    program = start_faces("--seed {seed}")
    var expected = App.new(seed)
    expect comes_to_show(program, expected)
    for _ in 0..2 {
      scenarios.wait(pause)
      program.type_text("27 ")
      expected.toggle_favorite(1)
      expected.toggle_favorite(6)
      expect expected.breed() and comes_to_show(program, expected)
    }
  })
}

test "another seed, or none, gives other faces" with scenarios {
  (first, second) = each(("--seed 7", "--seed 8"), ("", ""))
  scenarios.run(main.main, autostart: false, () => {
    one = pictures_on(screen_of(start_faces(first)))
    other = pictures_on(screen_of(start_faces(second)))
    expect one.all(picture => not other.has(picture))
  })
}

test "a seed that isn't a whole number is refused" with scenarios {
  seed = each("x", "-1", "18446744073709551616")
  scenarios.run(main.main, autostart: false, () => {
    program = start_command("--seed={seed}", has_terminal: true)
    expect program.wait_for_exit(1s) == 2 and program.terminal_output().contains("--seed")
  })
}
