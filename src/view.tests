// A Session runs the view with no terminal.
import io
import system { FakeDisk }
import unix { FakeTerminal }
import ./face { Face, Feature }
import ./player { Player, no_drop, places_with, player_at, saved_lines, stored_faces }
import ./samples { first_nine, keeper_at, uniform }
import ./screens {
  cropped, grid_of, pictures_in_gallery, pictures_of, pictures_on, starred_in_grid, starred_numbers,
  status_of,
}

with Fs, Disk, FileInfo, FileControl = FakeDisk.new(), Terminal = FakeTerminal.new()

test "all nine faces are whole on any terminal that's large enough, and tall if they fit" {
  size = each((77, 22), (78, 23), (80, 24), (121, 32), (77, 33), (200, 60))
  var player = Player(size, u64(each(0..4)))
  screen = player.press(each("", "123456789"))
  height: portrait.Height = if size.1 >= 33 { :tall } else { :short }
  expect pictures_on(screen) == pictures_of(player.faces(), height)
}

test "a terminal that's too small says what's needed" {
  var player = Player(each((76, 24), (80, 21)))
  expect player.press("").contains("at least 77 by 22")
}

test "the keys work on a terminal that's too small, and the faces return when it grows" {
  var cramped = Player(), roomy = Player()
  _ = cramped.press("")
  cramped.session.resize(each((76, 24), (80, 21), (10, 2), (1, 1)))
  expect not cramped.press("27 +4 bs3").contains("│")
  _ = roomy.press("27 +4 bs3")
  expect saved_lines("face-1.txt") == saved_lines("face-2.txt")

  cramped.session.resize((80, 24))
  expect cramped.press_and_dismiss("") == roomy.press_and_dismiss("")
}

test "one face blinks now and then, and opens its eyes again" {
  var player = Player()
  staring = player.press("")
  faces = player.faces()
  for _ in 0..5 {
    player.session.advance(700ms)
    screen = player.press("")
    slot = player.state.blinker else panic("nobody is blinking")
    var pictures = pictures_of(faces)
    pictures[slot] = cropped(portrait.lines(faces[slot], :short, is_blinking: true))
    expect pictures_on(screen) == pictures and screen != staring
    player.session.advance(150ms)
    expect player.press("") == staring
  }
}

test "every face gets its turn to blink" {
  var player = Player(), blinkers = Set<Int>()
  staring = pictures_on(player.press(""))
  for _ in 0..150 {
    player.session.advance(700ms)
    for slot, picture in pictures_on(player.press("")) {
      if picture != staring[slot] { blinkers.add(slot) }
    }

    player.session.advance(150ms)
    _ = player.press("")
  }

  expect blinkers.size == 9
}

test "d and a number empty that place, the others stay, and the next keep fills it" {
  var player = Player()
  var kept = places_with(player.faces()[..3])
  expect player.press("k1k2k3gd").contains("Drop which face?")
  screen = player.press("2")
  kept[1] = none
  expect screen.contains("Dropped the face in place 2.")
  expect pictures_on(screen) == pictures_in_gallery(kept) and stored_faces() == kept

  expect player.press("gk9").contains("Kept face 9 in place 2.")
}

test "d does nothing outside the gallery, and any key but a number cancels it inside" {
  var player = Player()
  nine = player.press_and_dismiss("k1")
  expect player.press("d") == nine and starred_numbers(player.press("1")) == [1]
  gallery = player.press("g")
  expect player.press("d" + each("\x1b", " ", "0", "q", "g", "d", "\x07", "\x1b1")) == gallery
  expect stored_faces() == places_with(player.faces()[..1]) and not player.session.has_quit()
}

test "d leaves alone whatever another run has put in that place, and shows it" {
  var player = Player(seed: 7), other = Player(seed: each(7, 8))
  _ = player.press("k1g")
  _ = other.press("gd1g" + each("", "k1", "k3"))
  now = stored_faces()
  screen = player.press("d1")
  expect screen.contains("Another run had already dropped that face.")
  expect stored_faces() == now and pictures_on(screen) == pictures_in_gallery(now)
}

test "a drop that can't be stored says why, and the face stays" {
  var player = Player()
  _ = player.press("k1g")
  Fs.free_bytes = 0
  player.expect_refusal("d1", "can't be stored: the disk is full.")
  expect stored_faces() == places_with(player.faces()[..1])
}

test "with no drop to take back, u says so, and nothing is written" {
  var player = Player(seed: 7)
  _ = player.press("g")
  player.expect_refusal("u", no_drop)
  _ = player.press("q")
  expect player.session.has_quit() and Fs.changes_tried == 0 and io.list_names(".").is_empty()
}

test "a walk that takes back three drops, at once and later" {
  var player = Player(seed: 7), direct = Player(seed: 7)
  (one, two, three) = (player.face(1), player.face(2), player.face(3))
  first = player.press("")
  expect player.expect_gallery("k1k2k3g23", [one, two, three], [2, 3]).contains("+2 kept")
  expect player.expect_gallery("d2", [one, none, three], [3])
    .contains("+1 kept  Dropped the face in place 2. u undoes it.")
  expect player.expect_gallery("u", [one, two, three], [3])
    .contains("+1 kept  Brought the face back to place 2.")
  player.expect_refusal("u", no_drop)

  // Only the last drop is remembered.
  expect not player.expect_gallery("d1d3u", [none, two, three]).contains("kept")
  expect player.expect_gallery("u", [none, two, three]).contains(no_drop)

  // It outlasts a d that drops nothing, a u at a prompt, a u among the nine and a new litter.
  _ = player.expect_gallery("d2", [none, none, three])
  player.expect_refusal("d1", "Place 1 is empty.")
  expect player.expect_gallery("du", [none, none, three]).contains("d drop")
  expect player.press("gu") == first
  expect player.press("27 ") == direct.press("27 ") and player.fingerprint() == "2f13b7bb"
  _ = player.expect_gallery("g", [none, none, three])
  expect player.expect_gallery("u", [none, two, three]).contains("back to place 2.")
}

test "a full gallery's drop and return are told whole on the smallest terminal" {
  var player = Player((77, 22), seed: 7)
  nine = places_with(player.faces())
  stars = [1, 2, 3, 4, 5, 6, 7, 8]
  _ = player.press("??k1k2k3k4k5k6k7k8k9g123456789")
  expect player.expect_gallery("d9", nine[..8], stars).trim_end()
    == " Gallery  Gen 1  +8 kept  Dropped the face in place 9. u undoes it.  lively"
  expect player.expect_gallery("u", nine, stars).contains("+8 kept  Brought the face back")
}

test "u only cancels a prompt or closes the help, and does nothing with Alt or Ctrl" {
  var player = Player()
  before = player.press_and_dismiss("k1gd1")
  expect player.press(each("su", "du", "?u", "gkug", "\x1bu", "\x15", "U")) == before
  expect stored_faces() == places_with([]) and player.press("u").contains("back to place 1.")
}

test "a face that's brought back has lost its stars in every nine, and breeds like any other" {
  var player = Player(), direct = Player()
  _ = player.press("k2k7g12 g12d1u")
  expect starred_numbers(player.press("")) == [2] and starred_numbers(player.press("gbg")) == [2]
  expect player.press("1 ") == direct.press("27 b ")
}

test "u leaves alone a face that has taken the place, whichever run kept it" {
  var player = Player((77, 24), seed: 7), other = Player(seed: 7)
  (one, two, three) = (player.face(1), player.face(2), player.face(3))
  _ = player.press("k1k2g2d1")
  _ = if each(true, false) { player.press("gk3g") } else { other.press("k3") }
  expect player.expect_gallery("u", [three, two, one], [2])
    .contains("+1 kept  Brought the face back to place 3, not its old one.")
}

test "u names the place of a face with the same features, and doesn't take that for its own" {
  walrus = uniform(11)
  (twin, words) = each(
    (walrus, "That face is already kept, in place"),
    (Face { ..walrus, width: 2 }, "Not brought back: place"),
    (Face { ..walrus, eye_spacing: 0 }, "Not brought back: place"),
  )

  // The twin goes in the walrus's own place, or in a lower one.
  (keys, place) = each(("gd2", 1), ("gd1d2", 0))
  var player = Player((77, 24))
  for face in [uniform(0), walrus] { _ = gallery_file.keep(face) }
  _ = player.press(keys)
  _ = gallery_file.keep(twin)
  before = stored_faces()
  expect player.expect_gallery("u", before).contains("{words} {place + 1}")

  expect gallery_file.drop(place, keeper_at(gallery_file.load(), place)).1
  expect player.press("u").contains("back to place 2.") and stored_faces()[1] == walrus
}

test "a u that fails says why, and can be tried again" {
  var player = Player((77, 24))
  _ = player.press("k1k2g2d1")
  good = io.read("kept-faces.dat")
  match each(0..3) {
    0 => {
      Fs.free_bytes = 0
      player.expect_refusal("u", "can't be stored: the disk is full.")
      Fs.free_bytes = 1 << 20
    }
    1 => {
      _lock = io.lock("./")
      player.expect_refusal("u", "can't be stored: ")
    }
    else => {
      io.save("kept-faces.dat", "hello")
      player.expect_refusal("u", "its file is damaged.")
      expect io.read_text("kept-faces.dat") == "hello"
      io.save("kept-faces.dat", good)
    }
  }

  expect io.read("kept-faces.dat") == good
  _ = player.expect_gallery("u", places_with(player.faces()[..2]), [2])
}

test "a d that fails, or finds its face gone, leaves the drop before it to be taken back" {
  var player = Player(), other = Player()
  var kept = places_with(player.faces()[..2])
  _ = player.press("k1k2gd1")
  if each(true, false) {
    Fs.free_bytes = 0
    expect player.press("d2").contains("can't be stored")
    Fs.free_bytes = 1 << 20
  } else {
    _ = other.press("gd2")
    expect player.press("d2").contains("already dropped")
    kept[1] = none
  }

  expect player.expect_gallery("u", kept).contains("back to place 1.")
}

test "a drop that's in doubt can be taken back" {
  var player = Player()
  _ = player.press("k1k2g12")
  Fs.syncs_before_failure = 1  // The new file is synced, but not its name.
  expect player.press("d1").contains("in doubt") and stored_faces()[0] is none
  Fs.syncs_before_failure = none
  _ = player.expect_gallery("u", places_with(player.faces()[..2]), [2])
}

test "u undoes nothing that another run has kept or dropped, and each run has its own drop" {
  var player = Player(seed: 7), other = Player(seed: 8)
  (one, two, three, four) = (player.face(1), player.face(2), player.face(3), player.face(4))
  _ = player.press("k1k2k3k4g12d4")
  expect other.press("gu").contains(no_drop)
  _ = other.press("d3gk1gd2")
  newcomer = other.face(1)

  // The star on the face that the other run dropped goes with it, as it would after a keep.
  _ = player.expect_gallery("u", [one, none, newcomer, four], [1])
  _ = other.expect_gallery("u", [one, two, newcomer, four])
  expect not stored_faces().has(three)
}

test "another run's star or late d doesn't reach a face that was dropped and brought back" {
  var player = Player(), other = Player()
  _ = player.press("k1")
  _ = other.press("g1")
  _ = player.press("gd1u")
  _ = other.expect_gallery(each("gg", "d1", " "), [player.face(1)])
}

test "a face whose place was taken returns to the lowest empty one, and u says so" {
  var player = Player(each((80, 24), (77, 22)), seed: 7), next_run = Player(seed: 7)
  (one, two, three, five) = (player.face(1), player.face(2), player.face(3), player.face(5))
  expect player.expect_gallery("k1k2k3gd2gk5g2u", [one, five, three, two], [2])
    .contains("+1 kept  Brought the face back to place 4, not its old one.")
  player.expect_refusal("u", no_drop)
  _ = next_run.expect_gallery("g", [one, five, three, two])
}

test "a face returns to its own place, though a lower one is empty" {
  var player = Player(seed: 7)
  (two, three) = (player.face(2), player.face(3))
  expect player.expect_gallery("k1k2k3gd1d3u", [none, two, three]).contains("back to place 3.")
}

test "u is refused by a full gallery, and works once another run has made room" {
  var player = Player(each((80, 24), (77, 22)), seed: 7), other = Player(seed: 8)
  var kept = places_with(player.faces())
  four = copy kept[3]
  _ = player.press("k1k2k3k4k5k6k7k8k9gd4g27 k1g1")
  kept[3] = player.face(1)
  expect player.expect_gallery("u", kept, [1])
    .contains("+1 kept  No room: the gallery is full. A new drop would forget the face.")

  _ = other.press("gd9")
  kept[8] = four
  expect player.expect_gallery("u", kept, [1]).contains("back to place 9, not its old one.")
}

const open_again = "Not dropped: that face is new. Open the gallery again."
const too_small = "Terminal too small: nothing dropped."

// A run that has faces 1 and 2 on its gallery's screen, and the face that another run has since put
// in place 1.
fn player_and_newcomer() -> (Player, Face) {
  var player = Player(seed: 7), other = Player(seed: 8)
  _ = player.press("k1k2g")
  _ = other.press("gd1gk1")
  (player, other.face(1))
}

test "a second d leaves another run's new face alone, until the gallery is opened again" {
  var (player, newcomer) = player_and_newcomer()
  two = player.face(2)
  is_one_burst = each(true, false)
  if not is_one_burst {
    _ = player.press("d1")
    player.session.advance(each(250ms, 1m))
  }

  keys = if is_one_burst { "d1d1" } else { "d1" }
  expect player.expect_gallery(keys, [newcomer, two]).contains(open_again)
  player.expect_refusal("u", no_drop)
  player.expect_refusal("??d1", open_again)
  _ = player.expect_gallery("ggd1", [none, two])
}

test "a new face that a drop brings to light isn't dropped, but one that u brings back is" {
  var (player, newcomer) = player_and_newcomer()
  two = player.face(2)
  expect player.expect_gallery("d2d1", [newcomer]).contains(open_again)
  _ = player.expect_gallery("u", [newcomer, two])
  player.expect_refusal("d1", open_again)
  _ = player.expect_gallery("d2", [newcomer])
}

test "a face that's too new to drop can be starred, saved and bred" {
  var (player, newcomer) = player_and_newcomer()
  _ = player.expect_gallery("d11s1", [newcomer, player.face(2)], [1])
  expect [cropped(saved_lines("face-1.txt"))] == pictures_of([newcomer])
  expect status_of(player.press(" ")).starts_with(" Gen 2  ")
  player.expect_children_of([newcomer])
}

test "d drops nothing on a terminal that's too small for the faces, and says so" {
  (size, is_too_small) = each(((76, 22), true), ((80, 21), true), ((77, 22), false))
  var player = Player(size, seed: 7)
  _ = player.press("k1k2g")
  for keys in ["d1", "d2", "d3"] {
    expect status_of(player.press(keys)).contains(too_small) == is_too_small
  }

  expect stored_faces() == places_with(if is_too_small { player.faces()[..2] } else { [] })
}

test "a terminal that shrinks after the d stops the drop, and u still has the one before" {
  var player = Player(seed: 7)
  (one, two) = (player.face(1), player.face(2))
  _ = player.press("k1k2gd1d")
  player.session.resize((60, 20))
  expect status_of(player.press("2")).contains(too_small)
  expect player.press("u").contains("back to place 1.")
  player.session.resize((80, 24))
  _ = player.expect_gallery("", [one, two])
  _ = player.expect_gallery("d2", [one])
}

test "a terminal that has shrunk stops a drop, even before the screen is drawn again" {
  var player = Player()
  _ = player.press("k1gd")
  (Terminal.columns, Terminal.rows) = each((76, 22), (77, 21))
  expect player.expect_gallery("1", [player.face(1)]).contains(too_small)
}

// With few places and faces, two runs often meet at the same one.
type Few = Int where 0 <= it < 3

// What happens while I'm in the gallery.
type Happening =
  | i_drop(Few)
  | i_take_back
  | i_reopen
  | i_star_and_save(Few)
  | it_shrinks
  | it_grows
  | other_drops(Few)
  | other_keeps(Few)
  | other_takes_back
  | other_replaces(Few, Few)

fn Happening.other_runs_keys(self) -> Text {
  match self {
    :other_drops(place) => "gd{place + 1}g"
    :other_keeps(slot) => "k{slot + 1}"
    :other_takes_back => "gug"
    :other_replaces(place, slot) => "gd{place + 1}gk{slot + 1}"
    else => ""
  }
}

test "whatever another run and the terminal do, d drops just the faces that I could have seen" (
  happenings: List<Happening>,
  is_same_seed: Bool,
) {
  set_time_limit(120s)
  var player = Player(seed: 7), other = Player(seed: if is_same_seed { 7 } else { 8 })
  _ = player.press("k1k2k3g")
  var is_from_other_run = [false; 9], is_shown = true
  var last_drop: Face? = none
  for happening in happenings.first_items(30) {
    var expected = stored_faces()
    match happening {
      :i_drop(place) => {
        if is_shown and not is_from_other_run[place] and expected[place] is not none {
          last_drop = expected[place].take()
        }

        _ = player.press("d{place + 1}")
      }
      :i_take_back => {
        _ = player.press("u")
        if last_drop is some(face) and expected.all(kept => kept?.styles != face.styles) {
          place = stored_faces().find(face) else panic("the face didn't return")
          expect expected[place] is none
          (expected[place], is_from_other_run[place], last_drop) = (face, false, none)
        }
      }
      :i_reopen => {
        _ = player.press("gg")
        is_from_other_run = [false; 9]
      }
      :i_star_and_save(place) => _ = player.press("{place + 1}s{place + 1}??")
      :it_shrinks | :it_grows => {
        is_shown = happening is :it_grows
        player.session.resize(if is_shown { (77, 22) } else { (76, 22) })
      }
      else => {
        before = gallery_file.load()
        _ = other.press(happening.other_runs_keys())
        for place, keeper in gallery_file.load().places {
          if keeper != before.places[place] { is_from_other_run[place] = true }
        }

        continue
      }
    }

    expect stored_faces() == expected
  }
}
