// Taking back a drop with u.
import io
import system { FakeDisk }
import unix { FakeTerminal }
import ./face { Face }
import ./gallery_file
import ./player { Player, no_drop, open_again, places_with, stored_faces }
import ./samples { keeper_at, uniform }
import ./screens { pictures_in_gallery, pictures_on, starred_numbers }

with Fs, Disk, FileInfo, FileControl = FakeDisk.new(), Terminal = FakeTerminal.new()

test "with no drop to take back, u says so, and nothing is written" {
  var player = Player(seed: 7)
  _ = player.press("g")
  player.expect_refusal("u", no_drop)
  _ = player.press("q")
  expect player.session.has_quit() and Fs.changes_tried == 0 and io.list_names(".").is_empty()
}

test "a walk that takes back three drops, at once and later" {
  var player = Player(seed: 7), direct = Player(seed: 7)
  (one, two, three) = (player.face(1), player.face(2), player.face(3))
  first = player.press("")
  expect player.expect_gallery("k1k2k3g23", [one, two, three], [2, 3]).contains("+2 kept")
  expect player.expect_gallery("d2", [one, none, three], [3])
    .contains("+1 kept  Dropped the face in place 2. u undoes it.")
  expect player.expect_gallery("u", [one, two, three], [3])
    .contains("+1 kept  Brought the face back to place 2.")
  player.expect_refusal("u", no_drop)

  // Only the last drop is remembered.
  expect not player.expect_gallery("d1d3u", [none, two, three]).contains("kept")
  expect player.expect_gallery("u", [none, two, three]).contains(no_drop)

  // It outlasts a d that drops nothing, a u at a prompt, a u among the nine and a new litter.
  _ = player.expect_gallery("d2", [none, none, three])
  player.expect_refusal("d1", "Place 1 is empty.")
  expect player.expect_gallery("du", [none, none, three]).contains("d drop")
  expect player.press("gu") == first
  expect player.press("27 ") == direct.press("27 ") and player.fingerprint() == "2f13b7bb"
  _ = player.expect_gallery("g", [none, none, three])
  expect player.expect_gallery("u", [none, two, three]).contains("back to place 2.")
}

test "a full gallery's drop and return are told whole on the smallest terminal" {
  var player = Player((77, 22), seed: 7)
  nine = places_with(player.faces())
  stars = [1, 2, 3, 4, 5, 6, 7, 8]
  _ = player.press("??k1k2k3k4k5k6k7k8k9g123456789")
  expect player.expect_gallery("d9", nine[..8], stars).trim_end()
    == " Gallery  Gen 1  +8 kept  Dropped the face in place 9. u undoes it.  lively"
  expect player.expect_gallery("u", nine, stars).contains("+8 kept  Brought the face back")
}

test "u only cancels a prompt or closes the help, and does nothing with Alt or Ctrl" {
  var player = Player()
  before = player.press_and_dismiss("k1gd1")
  expect player.press(each("su", "du", "?u", "gkug", "\x1bu", "\x15", "U")) == before
  expect stored_faces() == places_with([]) and player.press("u").contains("back to place 1.")
}

test "a face that's brought back has lost its stars in every nine, and breeds like any other" {
  var player = Player(), direct = Player()
  _ = player.press("k2k7g12 g12d1u")
  expect starred_numbers(player.press("")) == [2] and starred_numbers(player.press("gbg")) == [2]
  expect player.press("1 ") == direct.press("27 b ")
}

test "a face returns to its own place, though a lower one is empty" {
  var player = Player(seed: 7)
  (two, three) = (player.face(2), player.face(3))
  expect player.expect_gallery("k1k2k3gd1d3u", [none, two, three]).contains("back to place 3.")
}

test "a face whose place was taken returns to the lowest empty one, and u says so" {
  var player = Player(each((80, 24), (77, 22)), seed: 7), next_run = Player(seed: 7)
  (one, two, three, five) = (player.face(1), player.face(2), player.face(3), player.face(5))
  expect player.expect_gallery("k1k2k3gd2gk5g2u", [one, five, three, two], [2])
    .contains("+1 kept  Brought the face back to place 4, not its old one.")
  player.expect_refusal("u", no_drop)
  _ = next_run.expect_gallery("g", [one, five, three, two])
}

test "u leaves alone a face that has taken the place, whichever run kept it" {
  var player = Player((77, 24), seed: 7), other = Player(seed: 7)
  (one, two, three) = (player.face(1), player.face(2), player.face(3))
  _ = player.press("k1k2g2d1")
  _ = if each(true, false) { player.press("gk3g") } else { other.press("k3") }
  expect player.expect_gallery("u", [three, two, one], [2])
    .contains("+1 kept  Brought the face back to place 3, not its old one.")
}

test "u names the place of a face with the same features, and doesn't take that for its own" {
  walrus = uniform(11)
  (twin, words) = each(
    (walrus, "That face is already kept, in place"),
    (Face { ..walrus, width: 2 }, "Not brought back: place"),
    (Face { ..walrus, eye_spacing: 0 }, "Not brought back: place"),
  )

  // The twin goes in the walrus's own place, or in a lower one.
  (keys, place) = each(("gd2", 1), ("gd1d2", 0))
  var player = Player((77, 24))
  for face in [uniform(0), walrus] { _ = gallery_file.keep(face) }
  _ = player.press(keys)
  _ = gallery_file.keep(twin)
  before = stored_faces()
  expect player.expect_gallery("u", before).contains("{words} {place + 1}")

  expect gallery_file.drop(place, keeper_at(gallery_file.load(), place)).1
  expect player.press("u").contains("back to place 2.") and stored_faces()[1] == walrus
}

test "u is refused by a full gallery, and works once another run has made room" {
  var player = Player(each((80, 24), (77, 22)), seed: 7), other = Player(seed: 8)
  var kept = places_with(player.faces())
  four = copy kept[3]
  _ = player.press("k1k2k3k4k5k6k7k8k9gd4g27 k1g1")
  kept[3] = player.face(1)
  expect player.expect_gallery("u", kept, [1])
    .contains("+1 kept  No room: the gallery is full. A new drop would forget the face.")

  _ = other.press("gd9")
  kept[8] = four
  expect player.expect_gallery("u", kept, [1]).contains("back to place 9, not its old one.")
}

test "a u that fails says why, and can be tried again" {
  var player = Player((77, 24))
  _ = player.press("k1k2g2d1")
  good = io.read("kept-faces.dat")
  match each(0..3) {
    0 => {
      Fs.free_bytes = 0
      player.expect_refusal("u", "can't be stored: the disk is full.")
      Fs.free_bytes = 1 << 20
    }
    1 => {
      _lock = io.lock("./")
      player.expect_refusal("u", "can't be stored: ")
    }
    else => {
      io.save("kept-faces.dat", "hello")
      player.expect_refusal("u", "its file is damaged.")
      expect io.read_text("kept-faces.dat") == "hello"
      io.save("kept-faces.dat", good)
    }
  }

  expect io.read("kept-faces.dat") == good
  _ = player.expect_gallery("u", places_with(player.faces()[..2]), [2])
}

test "a d that fails, or finds its face gone, leaves the drop before it to be taken back" {
  var player = Player(), other = Player()
  var kept = places_with(player.faces()[..2])
  _ = player.press("k1k2gd1")
  if each(true, false) {
    Fs.free_bytes = 0
    expect player.press("d2").contains("can't be stored")
    Fs.free_bytes = 1 << 20
  } else {
    _ = other.press("gd2")
    expect player.press("d2").contains("already dropped")
    kept[1] = none
  }

  expect player.expect_gallery("u", kept).contains("back to place 1.")
}

test "a drop that's in doubt can be taken back" {
  var player = Player()
  _ = player.press("k1k2g12")
  Fs.syncs_before_failure = 1  // The new file is synced, but not its name.
  expect player.press("d1").contains("in doubt") and stored_faces()[0] is none
  Fs.syncs_before_failure = none
  _ = player.expect_gallery("u", places_with(player.faces()[..2]), [2])
}

test "u undoes nothing that another run has kept or dropped, and each run has its own drop" {
  var player = Player(seed: 7), other = Player(seed: 8)
  (one, two, three, four) = (player.face(1), player.face(2), player.face(3), player.face(4))
  _ = player.press("k1k2k3k4g12d4")
  expect other.press("gu").contains(no_drop)
  _ = other.press("d3gk1gd2")
  newcomer = other.face(1)

  // The star on the face that the other run dropped goes with it, as it would after a keep.
  _ = player.expect_gallery("u", [one, none, newcomer, four], [1])
  _ = other.expect_gallery("u", [one, two, newcomer, four])
  expect not stored_faces().has(three)
}

test "another run's star or late d doesn't reach a face that was dropped and brought back" {
  var player = Player(), other = Player()
  _ = player.press("k1")
  _ = other.press("g1")
  _ = player.press("gd1u")
  _ = other.expect_gallery(each("gg", "d1", " "), [player.face(1)])
}

test "u names a twin's place even in a full gallery, and works once another run has dropped that" {
  var player = Player(seed: 7), other = Player(seed: 7)
  kept = places_with([1, 4, 3, 2, 5, 6, 7, 8, 9].map(number => player.face(number)))
  expect player.expect_gallery("k1k2k3k4k5k6k7k8k9gd2d4gk4k2gu", kept)
    .contains("That face is already kept, in place 2.")
  _ = other.press("gd2")
  expect player.expect_gallery("u", kept)
    .contains("Brought the face back to place 2, not its old one.")
}

test "a face that returns by a u that's in doubt is too new for d" {
  var player = Player(seed: 7)
  one = player.face(1)
  _ = player.press("k1gd1")
  Fs.syncs_before_failure = 1  // The new file is synced, but not its name.
  screen = player.press("u")
  expect screen.contains("in doubt") and pictures_on(screen) == pictures_in_gallery([])
  Fs.syncs_before_failure = none
  expect player.expect_gallery("u", [one]).contains("That face is already kept, in place 1.")
  expect player.expect_gallery("d1", [one]).contains(open_again)
  _ = player.expect_gallery("ggd1", [])
}
