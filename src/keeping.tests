// Keeping faces with k, looking at them with g, and breeding from them.
import io
import system { FakeDisk }
import unix { FakeTerminal }
import ./player { Player, places_with, player_at, stored_faces }
import ./samples { first_nine }
import ./screens { grid_of, pictures_in_gallery, pictures_on, starred_numbers, status_of }

with Fs, Disk, FileInfo, FileControl = FakeDisk.new(), Terminal = FakeTerminal.new()

test "k and a number keep that face, say where, and star nothing" {
  var player = Player(seed: 7)
  number = each(1..10)
  before = player.press("27 ")
  expect player.press("k").contains("Keep which face?")
  expect player.press("{number}").contains("Kept face {number} in place 1.")
  expect player.press_and_dismiss("") == before
  player.expect_refusal("k{number}", "already kept, in place 1.")
  expect stored_faces() == places_with([player.face(number)])
}

test "a tenth face is refused" {
  var player = Player(seed: 7)
  first = copy player.faces()
  _ = player.press("k1k2k3k4k5k6k7k8k927 ")
  player.expect_refusal("k1", "the gallery is full")
  expect stored_faces() == places_with(first)
}

test "any other key cancels a keep, and does nothing else" {
  var player = Player()
  before = player.press("1")
  expect player.press("k" + each("\x1b", " ", "0", "q", "s", "k", "\x07", "\x1b3")) == before
  expect starred_numbers(player.press("3")) == [1, 3]
  expect io.list_names(".").is_empty() and not player.session.has_quit()
}

test "a keep that can't be stored says why" {
  var player = Player((77, 24))
  _ = player.press("k1")
  Fs.free_bytes = 0
  player.expect_refusal("k2", "can't be stored: the disk is full.")
  expect stored_faces() == places_with([player.face(1)])
}

test "g shows the kept faces and the empty places, and g or b returns to the nine that were left" {
  size = each((77, 22), (80, 24), (100, 33))
  var player = Player(size, seed: 7)
  _ = player.press("27 k7")
  kept = [some(player.face(7)), some(first_nine(7)[3])]
  before = player.press("bk4f3")
  screen = player.press("g")
  expect pictures_on(screen) == pictures_in_gallery(kept, if size.1 == 33 { :tall } else { :short })
  expect not screen.contains("★") and status_of(screen).starts_with(" Gallery  Gen 2  ")
  expect player.press(each("g", "b", "\x1b[D", "\x7f", "\x08")) == before
}

test "g shows what another run has kept since" {
  var player = Player(seed: 7), other = Player(seed: 8)
  _ = player.press("gg")
  _ = other.press("k5")
  expect pictures_on(player.press("g")) == pictures_in_gallery([other.face(5)])
}

test "k, f, [ and ] do nothing in the gallery, and the status line doesn't tell of them" {
  var player = player_at(2, 1, 1, has_children: true)
  nine = player.press_and_dismiss("k1")
  gallery = player.press("g")
  key = each("k", "f", "\x1b[C", "[", "]")
  expect player.press(key) == gallery and not status_of(gallery).words().has(key)
  expect player.press("g") == nine
}

test "in an empty gallery, each command changes nothing and says so, and nothing is written" {
  var player = Player(seed: 7)
  first = player.press("")
  expect pictures_on(player.press("g")) == pictures_in_gallery([])
  for keys in ["1", "d1", "s1"] { player.expect_refusal(keys, "Place 1 is empty.") }
  player.expect_refusal(" ", "Pick a favorite first")
  expect player.press("g") == first
  expect player.press("kq") == first and not player.session.has_quit()
  _ = player.press("q")
  expect player.session.has_quit() and Fs.changes_tried == 0 and io.list_names(".").is_empty()
}

test "a gallery that can't be read is left alone, g and k say so, and breeding still works" {
  var player = Player((77, 24), seed: 7)
  if each(true, false) {
    io.save("kept-faces.dat", "hello")
  } else {
    io.make_folders("kept-faces.dat")
  }

  before = copy Fs.files
  player.expect_refusal(each("g", "k1"), "The gallery can't be read: ")
  _ = player.press("27 ")
  expect player.fingerprint() == "2f13b7bb" and Fs.files == before
}

test "a walk that keeps faces from two litters, breeds with one of them, and drops it" {
  var player = Player(seed: 7)
  first = copy player.faces()
  unstarred_a = grid_of(player.press("27 "))
  a = copy player.faces()
  expect player.fingerprint() == "2f13b7bb"
  expect player.press("k7").contains("Kept face 7 in place 1.")
  player.expect_at("", unstarred_a, "Gen 2")
  expect player.press("bk4").contains("Kept face 4 in place 2.")
  player.expect_refusal("k4", "already kept, in place 2.")
  var gallery = player.press("g")
  expect pictures_on(gallery) == pictures_in_gallery([a[6], first[3]]) and not gallery.contains("★")

  // The stars in the gallery belong to the nine that it was opened from.
  starred_a = grid_of(player.press("gf3"))
  expect starred_numbers(player.press("g2")) == [2]
  player.expect_at("g", starred_a, "Gen 2  +1 kept")
  expect starred_numbers(player.press("")) == [3]
  children = player.press(" ")
  expect children.contains(" Gen 3  ")
    and not children.contains("★")
    and not children.contains("kept")
  player.expect_children_of([a[2], first[3]])
  player.expect_at("b", starred_a, "Gen 2  +1 kept")
  second_try = grid_of(player.press(" "))
  player.expect_at("", second_try, "Gen 3 (2/2)")
  player.expect_children_of([a[2], first[3]])

  // The star goes with the face, and its litters stay.
  expect pictures_on(player.press("bgd2")) == pictures_in_gallery([a[6]])
  player.expect_at("g", starred_a, "Gen 2")
  expect not player.press("").contains("kept")
  expect player.press("k5").contains("Kept face 5 in place 2.")
  gallery = player.press("g")
  expect pictures_on(gallery) == pictures_in_gallery([a[6], a[4]]) and not gallery.contains("★")
  player.expect_at("bf", second_try, "Gen 3 (2/2)")
}

test "ten parents are refused, but a face that's starred twice counts once" {
  var player = Player(seed: 7)
  first = copy player.faces()
  _ = player.press("k1k2k3k4k5k6k7k8k927 ")
  a = copy player.faces()
  player.expect_refusal("k1", "the gallery is full")
  expect player.press("1g123456789").contains("+9 kept")
  player.expect_refusal(" ", "10 favorites are too many")
  expect player.state.app.history.size == 2
  expect status_of(player.press("9 ")).starts_with(" Gen 3  ")
  player.expect_children_of([a[0]] + first[..8])
  expect status_of(player.press("bbg123456789 ")).starts_with(" Gen 2 (2/2)  ")
  player.expect_children_of(first)
}

test "kept faces breed just as they would have if starred among the nine" {
  var direct = Player(), keeper = Player()
  expect keeper.press("k2k7" + each("g12 ", "2g2 ", "27g12g ", "2g12\r")) == direct.press("27 ")
}

test "keeping, dropping, taking back and looking have no effect on what's bred" {
  var direct = Player(), keeper = Player()
  keys = each("k1k2g11d2g27 k3gs1bk3 4gd1 ", "k1k2g1d1ud2g27 4guu ")
  expect keeper.press(keys) == direct.press("27 4 ")
}

test "Space breeds nothing if another run has dropped a starred face, and no star passes on" {
  var player = Player(seed: 7), other = Player(seed: each(7, 8))
  first = copy player.faces()
  _ = player.press("k1k2g12 g1bb" + each("", "g"))
  _ = other.press("gd1g" + each("", "k1", "k3"))
  screen = player.press(" ")
  expect screen.contains("another run dropped a starred face") and screen.contains("+1 kept")
  expect status_of(player.press(" ")).starts_with(" Gen 2 (2/2)  ")
  player.expect_children_of([first[1]])
  expect not player.press("[").contains("kept")
}

test "starred faces still breed once the stored gallery is damaged" {
  var player = Player()
  parent = player.face(5)
  _ = player.press("k5g1g")
  io.save("kept-faces.dat", "hello")
  expect status_of(player.press(" ")).starts_with(" Gen 2  ")
  player.expect_children_of([parent])
}

test "mutation can be set in the gallery, and the next litter has that setting" {
  var player = Player(seed: 7), direct = Player(seed: 7)
  line = player.expect_gallery("k2k7g12++", [player.face(2), player.face(7)], [1, 2])
  expect line.contains("+2 kept") and line.contains("feral")
  expect status_of(player.press("-")).contains("wild")
  screen = player.press(" ")
  expect screen == direct.press("+27 ") and screen.contains("Gen 2") and screen.contains("wild")
}

test "a narrower face with a kept one's features isn't kept, but it's the one that breeds" {
  var player = Player(seed: 8), direct = Player(seed: 8)
  wider = player.face(1)
  _ = player.press("k11 ")
  expect player.face(1).styles == wider.styles and player.face(1).width < wider.width
  player.expect_refusal("k1", "That face is already kept, in place 1.")
  expect player.expect_gallery("1g1", [wider], [1]).contains("+1 kept")
  expect player.press(" ") == direct.press("1 1 ")
}

test "once a damaged gallery is moved away, its stars go, and u brings a face to the new one" {
  var player = Player(seed: 7)
  _ = player.press("k1k2g1d2g")
  io.save("kept-faces.dat", "hello")
  player.expect_refusal("g", "+1 kept  The gallery can't be read: its file is damaged.")
  io.rename("kept-faces.dat", "old.dat")
  expect not player.expect_gallery("g", []).contains("kept")
  expect player.expect_gallery("u", [none, player.face(2)]).contains("back to place 2.")
  expect io.read_text("old.dat") == "hello"
}
