// Dropping a kept face with d.
import system { FakeDisk }
import unix { FakeTerminal }
import ./face { Face }
import ./player { Player, no_drop, open_again, places_with, saved_lines, stored_faces }
import ./screens {
  cropped, pictures_in_gallery, pictures_of, pictures_on, starred_numbers, status_of,
}

with Fs, Disk, FileInfo, FileControl = FakeDisk.new(), Terminal = FakeTerminal.new()

const too_small = "Terminal too small: nothing dropped."

// A run that has faces 1 and 2 on its gallery's screen, and the face that another run has since put
// in place 1.
fn player_and_newcomer() -> (Player, Face) {
  var player = Player(seed: 7), other = Player(seed: 8)
  _ = player.press("k1k2g")
  _ = other.press("gd1gk1")
  (player, other.face(1))
}

test "d and a number empty that place, the others stay, and the next keep fills it" {
  var player = Player()
  var kept = places_with(player.faces()[..3])
  expect player.press("k1k2k3gd").contains("Drop which face?")
  screen = player.press("2")
  kept[1] = none
  expect screen.contains("Dropped the face in place 2.")
  expect pictures_on(screen) == pictures_in_gallery(kept) and stored_faces() == kept

  expect player.press("gk9").contains("Kept face 9 in place 2.")
}

test "d does nothing outside the gallery, and any key but a number cancels it inside" {
  var player = Player()
  nine = player.press_and_dismiss("k1")
  expect player.press("d") == nine and starred_numbers(player.press("1")) == [1]
  gallery = player.press("g")
  expect player.press("d" + each("\x1b", " ", "0", "q", "g", "d", "\x07", "\x1b1")) == gallery
  expect stored_faces() == places_with(player.faces()[..1]) and not player.session.has_quit()
}

test "a drop that can't be stored says why, and the face stays" {
  var player = Player()
  _ = player.press("k1g")
  Fs.free_bytes = 0
  player.expect_refusal("d1", "can't be stored: the disk is full.")
  expect stored_faces() == places_with(player.faces()[..1])
}

test "d leaves alone whatever another run has put in that place, and shows it" {
  var player = Player(seed: 7), other = Player(seed: each(7, 8))
  _ = player.press("k1g")
  _ = other.press("gd1g" + each("", "k1", "k3"))
  now = stored_faces()
  screen = player.press("d1")
  expect screen.contains("Another run had already dropped that face.")
  expect stored_faces() == now and pictures_on(screen) == pictures_in_gallery(now)
}

test "a second d leaves another run's new face alone, until the gallery is opened again" {
  var (player, newcomer) = player_and_newcomer()
  two = player.face(2)
  is_one_burst = each(true, false)
  if not is_one_burst {
    _ = player.press("d1")
    player.session.advance(each(250ms, 1m))
  }

  keys = if is_one_burst { "d1d1" } else { "d1" }
  expect player.expect_gallery(keys, [newcomer, two]).contains(open_again)
  player.expect_refusal("u", no_drop)
  player.expect_refusal("??d1", open_again)
  _ = player.expect_gallery("ggd1", [none, two])
}

test "a new face that a drop brings to light isn't dropped, but one that u brings back is" {
  var (player, newcomer) = player_and_newcomer()
  two = player.face(2)
  expect player.expect_gallery("d2d1", [newcomer]).contains(open_again)
  _ = player.expect_gallery("u", [newcomer, two])
  player.expect_refusal("d1", open_again)
  _ = player.expect_gallery("d2", [newcomer])
}

test "a face that's too new to drop can be starred, saved and bred" {
  var (player, newcomer) = player_and_newcomer()
  _ = player.expect_gallery("d11s1", [newcomer, player.face(2)], [1])
  expect [cropped(saved_lines("face-1.txt"))] == pictures_of([newcomer])
  expect status_of(player.press(" ")).starts_with(" Gen 2  ")
  player.expect_children_of([newcomer])
}

test "d drops nothing on a terminal that's too small for the faces, and says so" {
  (size, is_too_small) = each(((76, 22), true), ((80, 21), true), ((77, 22), false))
  var player = Player(size, seed: 7)
  _ = player.press("k1k2g")
  for keys in ["d1", "d2", "d3"] {
    expect status_of(player.press(keys)).contains(too_small) == is_too_small
  }

  expect stored_faces() == places_with(if is_too_small { player.faces()[..2] } else { [] })
}

test "a terminal that shrinks after the d stops the drop, and u still has the one before" {
  var player = Player(seed: 7)
  (one, two) = (player.face(1), player.face(2))
  _ = player.press("k1k2gd1d")
  player.session.resize((60, 20))
  expect status_of(player.press("2")).contains(too_small)
  expect player.press("u").contains("back to place 1.")
  player.session.resize((80, 24))
  _ = player.expect_gallery("", [one, two])
  _ = player.expect_gallery("d2", [one])
}

test "a terminal that has shrunk stops a drop, even before the screen is drawn again" {
  var player = Player()
  _ = player.press("k1gd")
  (Terminal.columns, Terminal.rows) = each((76, 22), (77, 21))
  expect player.expect_gallery("1", [player.face(1)]).contains(too_small)
}

test "a paste, or a key with no name, leaves the prompt open" {
  var player = Player(seed: 7)
  (one, two) = (player.face(1), player.face(2))
  _ = player.press("k1k2gd")
  for code in ["\x1b[200~1\x1b[201~", "\x1b[E"] {
    expect player.expect_gallery(code, [one, two]).contains("Drop which face?")
  }

  _ = player.expect_gallery("2", [one])
}
