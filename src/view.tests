// A Session runs the view with no terminal.
import io
import system { FakeDisk }
import unix { FakeTerminal }
import ./face { Face, Feature }
import ./likeness { in_common, surprises }
import ./player { Player, no_drop, places_with, player_at, saved_lines, stored_faces }
import ./samples { first_nine, keeper_at, uniform }
import ./screens {
  cropped, grid_of, pictures_in_gallery, pictures_of, pictures_on, starred_in_grid, starred_numbers,
  status_of,
}

with Fs, Disk, FileInfo, FileControl = FakeDisk.new(), Terminal = FakeTerminal.new()

test "all nine faces are whole on any terminal that's large enough, and tall if they fit" {
  size = each((77, 22), (78, 23), (80, 24), (121, 32), (77, 33), (200, 60))
  var player = Player(size, u64(each(0..4)))
  screen = player.press(each("", "123456789"))
  height: portrait.Height = if size.1 >= 33 { :tall } else { :short }
  expect pictures_on(screen) == pictures_of(player.faces(), height)
}

test "a terminal that's too small says what's needed" {
  var player = Player(each((76, 24), (80, 21)))
  expect player.press("").contains("at least 77 by 22")
}

test "a number marks a favorite, and unmarks it the second time" {
  var player = Player()
  expect player.press("").count("★") == 0
  expect player.press("195").count("★") == 3
  expect player.press("5").count("★") == 2
  expect player.press("0").count("★") == 2  // No face has that number.
  expect player.state.app.current().is_favorite
    == [true, false, false, false, false, false, false, false, true]
}

test "a number stars the face under that number, and that's the face that breeds" {
  var player = Player()
  number = each(1..10)
  screen = player.press("{number}")
  expect starred_numbers(screen) == [number]

  // Strangers share no feature, so the children can take after only one of them.
  chosen = pictures_on(screen)[number - 1]
  parent = player.faces().first_where(face => pictures_of([face]) == [chosen])
    else panic("that face isn't in the litter")
  _ = player.press(" ")
  for child in player.faces() { expect in_common(child, parent).size >= 5 }
}

test "Space or Enter breeds the favorites, and their children start unmarked" {
  var player = Player()
  parent = player.face(7)
  screen = player.press("7" + each(" ", "\r"))
  expect screen.count("★") == 0
  expect pictures_on(screen) == pictures_of(player.faces())
  for child in player.faces() { expect in_common(child, parent).size >= 5 }
}

test "- and + make mutation tamer and wilder, and stop at the ends" {
  var player = Player((88, 24))
  expect player.press("").contains("mutation: lively")
  expect player.press("+").contains("mutation: wild")
  expect player.press("=++").contains("mutation: feral")
  expect player.press("---").contains("mutation: gentle")
  expect player.press("---").contains("mutation: tame")
}

test "the mutation setting reaches the children" {
  var tame = Player(), feral = Player()
  parents = copy tame.faces()[..2]
  _ = tame.press("--12 ")
  _ = feral.press("++12 ")
  totals = [tame, feral].map(player => player.faces().sum(child => surprises(child, parents)))
  expect totals[0] <= 3 and totals[1] >= 15
}

test "a seed and the keys breed the faces that they always have" {
  var player = Player(seed: 7), fingerprints = List<Text>()
  for keys in ["", "27 ", "1 ", "bb ", "5 ", "bbf+3 ", "bbff9 "] {
    _ = player.press(keys)
    fingerprints.push(player.fingerprint())
  }

  expect fingerprints.join(" ") == "21c66428 2f13b7bb 32de8ee8 89920753 07bf3daf 7158760a b7c0c724"
}

test "the keys work on a terminal that's too small, and the faces return when it grows" {
  var cramped = Player(), roomy = Player()
  _ = cramped.press("")
  cramped.session.resize(each((76, 24), (80, 21), (10, 2), (1, 1)))
  expect not cramped.press("27 +4 bs3").contains("│")
  _ = roomy.press("27 +4 bs3")
  expect saved_lines("face-1.txt") == saved_lines("face-2.txt")

  cramped.session.resize((80, 24))
  expect cramped.press_and_dismiss("") == roomy.press_and_dismiss("")
}

test "one face blinks now and then, and opens its eyes again" {
  var player = Player()
  staring = player.press("")
  faces = player.faces()
  for _ in 0..5 {
    player.session.advance(700ms)
    screen = player.press("")
    slot = player.state.blinker else panic("nobody is blinking")
    var pictures = pictures_of(faces)
    pictures[slot] = cropped(portrait.lines(faces[slot], :short, is_blinking: true))
    expect pictures_on(screen) == pictures and screen != staring
    player.session.advance(150ms)
    expect player.press("") == staring
  }
}

test "every face gets its turn to blink" {
  var player = Player(), blinkers = Set<Int>()
  staring = pictures_on(player.press(""))
  for _ in 0..150 {
    player.session.advance(700ms)
    for slot, picture in pictures_on(player.press("")) {
      if picture != staring[slot] { blinkers.add(slot) }
    }

    player.session.advance(150ms)
    _ = player.press("")
  }

  expect blinkers.size == 9
}

test "s and a number save that face as it is on the screen" {
  (rows, lines) = each((24, 7), (32, 7), (33, 10))
  number = each(1..10)
  var player = Player((80, rows))
  staring = player.press("")
  expect player.press("s").contains("Save which face?")
  screen = player.press("{number}")
  expect screen.contains("Saved face {number} as face-1.txt") and not screen.contains("★")

  saved = saved_lines("face-1.txt")
  face = player.face(number)
  drawn = portrait.lines(face, if lines == 7 { :short } else { :tall })
  expect saved == drawn.filter(line => not line.is_blank()).map(line => Text(line.trim_end()))
  expect cropped(saved) == pictures_on(staring)[number - 1]
}

test "a save takes the face that's there now, after going back or resizing" {
  var player = Player()
  _ = player.press("27 4 bs")
  player.session.resize(each((80, 24), (80, 40)))
  shown = pictures_on(player.press(""))
  _ = player.press("6s8")
  expect cropped(saved_lines("face-1.txt")) == shown[5]
  expect cropped(saved_lines("face-2.txt")) == shown[7]
}

test "a face that's saved in the middle of a blink has its eyes open" {
  var player = Player()
  staring = player.press("")
  player.session.advance(700ms)
  _ = player.press("")
  slot = player.state.blinker else panic("nobody is blinking")
  _ = player.press("s{slot + 1}")
  expect cropped(saved_lines("face-1.txt")) == pictures_on(staring)[slot]
}

test "any other key cancels a save, and does nothing else" {
  var player = Player()
  before = player.press("1")
  expect player.press("s" + each("\x1b", " ", "0", "q")) == before
  expect not io.exists("face-1.txt") and not player.session.has_quit()
}

test "a key with Ctrl, Alt or Shift cancels a save too, so the next number marks a face" {
  var player = Player()
  before = player.press("")
  expect player.press("s" + each("\x07", "\x1bx", "\x1b3", "\x1b[Z")) == before
  expect starred_numbers(player.press("3")) == [3] and not io.exists("face-1.txt")
}

test "a save that fails says so, and the faces stay" {
  var player = Player()
  before = player.press("")
  Fs.free_bytes = 0
  screen = player.press("s1")
  expect screen.contains("Not saved") and grid_of(screen) == grid_of(before)
  expect not io.exists("face-1.txt")
}

test "k and a number keep that face, say where, and star nothing" {
  var player = Player(seed: 7)
  number = each(1..10)
  before = player.press("27 ")
  expect player.press("k").contains("Keep which face?")
  expect player.press("{number}").contains("Kept face {number} in place 1.")
  expect player.press_and_dismiss("") == before
  player.expect_refusal("k{number}", "already kept, in place 1.")
  expect stored_faces() == places_with([player.face(number)])
}

test "a tenth face is refused" {
  var player = Player(seed: 7)
  first = copy player.faces()
  _ = player.press("k1k2k3k4k5k6k7k8k927 ")
  player.expect_refusal("k1", "the gallery is full")
  expect stored_faces() == places_with(first)
}

test "any other key cancels a keep, and does nothing else" {
  var player = Player()
  before = player.press("1")
  expect player.press("k" + each("\x1b", " ", "0", "q", "s", "k", "\x07", "\x1b3")) == before
  expect starred_numbers(player.press("3")) == [1, 3]
  expect io.list_names(".").is_empty() and not player.session.has_quit()
}

test "a keep that can't be stored says why" {
  var player = Player((77, 24))
  _ = player.press("k1")
  Fs.free_bytes = 0
  player.expect_refusal("k2", "can't be stored: the disk is full.")
  expect stored_faces() == places_with([player.face(1)])
}

test "g shows the kept faces and the empty places, and g or b returns to the nine that were left" {
  size = each((77, 22), (80, 24), (100, 33))
  var player = Player(size, seed: 7)
  _ = player.press("27 k7")
  kept = [some(player.face(7)), some(first_nine(7)[3])]
  before = player.press("bk4f3")
  screen = player.press("g")
  expect pictures_on(screen) == pictures_in_gallery(kept, if size.1 == 33 { :tall } else { :short })
  expect not screen.contains("★") and status_of(screen).starts_with(" Gallery  Gen 2  ")
  expect player.press(each("g", "b", "\x1b[D", "\x7f", "\x08")) == before
}

test "g shows what another run has kept since" {
  var player = Player(seed: 7), other = Player(seed: 8)
  _ = player.press("gg")
  _ = other.press("k5")
  expect pictures_on(player.press("g")) == pictures_in_gallery([other.face(5)])
}

test "s in the gallery saves a kept face just as it would have been saved from its litter" {
  var player = Player((80, each(24, 33)))
  expect player.press("k1k5s5 2 gs2").contains("Saved face 2 as face-2.txt")
  expect io.read("face-2.txt") == io.read("face-1.txt")
}

test "k, f, [ and ] do nothing in the gallery, and the status line doesn't tell of them" {
  var player = player_at(2, 1, 1, has_children: true)
  nine = player.press_and_dismiss("k1")
  gallery = player.press("g")
  key = each("k", "f", "\x1b[C", "[", "]")
  expect player.press(key) == gallery and not status_of(gallery).words().has(key)
  expect player.press("g") == nine
}

test "a gallery that can't be read is left alone, g and k say so, and breeding still works" {
  var player = Player((77, 24), seed: 7)
  if each(true, false) {
    io.save("kept-faces.dat", "hello")
  } else {
    io.make_folders("kept-faces.dat")
  }

  before = copy Fs.files
  player.expect_refusal(each("g", "k1"), "The gallery can't be read: ")
  _ = player.press("27 ")
  expect player.fingerprint() == "2f13b7bb" and Fs.files == before
}

test "d and a number empty that place, the others stay, and the next keep fills it" {
  var player = Player()
  var kept = places_with(player.faces()[..3])
  expect player.press("k1k2k3gd").contains("Drop which face?")
  screen = player.press("2")
  kept[1] = none
  expect screen.contains("Dropped the face in place 2.")
  expect pictures_on(screen) == pictures_in_gallery(kept) and stored_faces() == kept

  expect player.press("gk9").contains("Kept face 9 in place 2.")
}

test "d does nothing outside the gallery, and any key but a number cancels it inside" {
  var player = Player()
  nine = player.press_and_dismiss("k1")
  expect player.press("d") == nine and starred_numbers(player.press("1")) == [1]
  gallery = player.press("g")
  expect player.press("d" + each("\x1b", " ", "0", "q", "g", "d", "\x07", "\x1b1")) == gallery
  expect stored_faces() == places_with(player.faces()[..1]) and not player.session.has_quit()
}

test "d leaves alone whatever another run has put in that place, and shows it" {
  var player = Player(seed: 7), other = Player(seed: each(7, 8))
  _ = player.press("k1g")
  _ = other.press("gd1g" + each("", "k1", "k3"))
  now = stored_faces()
  screen = player.press("d1")
  expect screen.contains("Another run had already dropped that face.")
  expect stored_faces() == now and pictures_on(screen) == pictures_in_gallery(now)
}

test "a drop that can't be stored says why, and the face stays" {
  var player = Player()
  _ = player.press("k1g")
  Fs.free_bytes = 0
  player.expect_refusal("d1", "can't be stored: the disk is full.")
  expect stored_faces() == places_with(player.faces()[..1])
}

test "in an empty gallery, each command changes nothing and says so, and nothing is written" {
  var player = Player(seed: 7)
  first = player.press("")
  expect pictures_on(player.press("g")) == pictures_in_gallery([])
  for keys in ["1", "d1", "s1"] { player.expect_refusal(keys, "Place 1 is empty.") }
  player.expect_refusal(" ", "Pick a favorite first")
  expect player.press("g") == first
  expect player.press("kq") == first and not player.session.has_quit()
  _ = player.press("q")
  expect player.session.has_quit() and Fs.changes_tried == 0 and io.list_names(".").is_empty()
}

test "a walk that keeps faces from two litters, breeds with one of them, and drops it" {
  var player = Player(seed: 7)
  first = copy player.faces()
  unmarked_a = grid_of(player.press("27 "))
  a = copy player.faces()
  expect player.fingerprint() == "2f13b7bb"
  expect player.press("k7").contains("Kept face 7 in place 1.")
  player.expect_at("", unmarked_a, "Gen 2")
  expect player.press("bk4").contains("Kept face 4 in place 2.")
  player.expect_refusal("k4", "already kept, in place 2.")
  var gallery = player.press("g")
  expect pictures_on(gallery) == pictures_in_gallery([a[6], first[3]]) and not gallery.contains("★")

  // The stars in the gallery belong to the nine that it was opened from.
  marked_a = grid_of(player.press("gf3"))
  expect starred_numbers(player.press("g2")) == [2]
  player.expect_at("g", marked_a, "Gen 2  +1 kept")
  expect starred_numbers(player.press("")) == [3]
  children = player.press(" ")
  expect children.contains(" Gen 3  ")
    and not children.contains("★")
    and not children.contains("kept")
  player.expect_children_of([a[2], first[3]])
  player.expect_at("b", marked_a, "Gen 2  +1 kept")
  second_try = grid_of(player.press(" "))
  player.expect_at("", second_try, "Gen 3 (2/2)")
  player.expect_children_of([a[2], first[3]])

  // The star goes with the face, and its litters stay.
  expect pictures_on(player.press("bgd2")) == pictures_in_gallery([a[6]])
  player.expect_at("g", marked_a, "Gen 2")
  expect not player.press("").contains("kept")
  expect player.press("k5").contains("Kept face 5 in place 2.")
  gallery = player.press("g")
  expect pictures_on(gallery) == pictures_in_gallery([a[6], a[4]]) and not gallery.contains("★")
  player.expect_at("bf", second_try, "Gen 3 (2/2)")
}

test "ten favorites are refused, but a face that's starred twice counts once" {
  var player = Player(seed: 7)
  first = copy player.faces()
  _ = player.press("k1k2k3k4k5k6k7k8k927 ")
  a = copy player.faces()
  player.expect_refusal("k1", "the gallery is full")
  expect player.press("1g123456789").contains("+9 kept")
  player.expect_refusal(" ", "10 favorites are too many")
  expect player.state.app.history.size == 2
  expect status_of(player.press("9 ")).starts_with(" Gen 3  ")
  player.expect_children_of([a[0]] + first[..8])
  expect status_of(player.press("bbg123456789 ")).starts_with(" Gen 2 (2/2)  ")
  player.expect_children_of(first)
}

test "kept faces breed just as they would have as the nine's own favorites" {
  var direct = Player(), keeper = Player()
  expect keeper.press("k2k7" + each("g12 ", "2g2 ", "27g12g ", "2g12\r")) == direct.press("27 ")
}

test "keeping, dropping, taking back and looking have no effect on what's bred" {
  var direct = Player(), keeper = Player()
  keys = each("k1k2g11d2g27 k3gs1bk3 4gd1 ", "k1k2g1d1ud2g27 4guu ")
  expect keeper.press(keys) == direct.press("27 4 ")
}

test "Space breeds nothing if another run has dropped a starred face, and no star passes on" {
  var player = Player(seed: 7), other = Player(seed: each(7, 8))
  first = copy player.faces()
  _ = player.press("k1k2g12 g1bb" + each("", "g"))
  _ = other.press("gd1g" + each("", "k1", "k3"))
  screen = player.press(" ")
  expect screen.contains("another run dropped a starred face") and screen.contains("+1 kept")
  expect status_of(player.press(" ")).starts_with(" Gen 2 (2/2)  ")
  player.expect_children_of([first[1]])
  expect not player.press("[").contains("kept")
}

test "starred faces still breed once the stored gallery is damaged" {
  var player = Player()
  parent = player.face(5)
  _ = player.press("k5g1g")
  io.save("kept-faces.dat", "hello")
  expect status_of(player.press(" ")).starts_with(" Gen 2  ")
  player.expect_children_of([parent])
}

test "with no drop to take back, u says so, and nothing is written" {
  var player = Player(seed: 7)
  _ = player.press("g")
  player.expect_refusal("u", no_drop)
  _ = player.press("q")
  expect player.session.has_quit() and Fs.changes_tried == 0 and io.list_names(".").is_empty()
}

test "a walk that takes back three drops, at once and later" {
  var player = Player(seed: 7), direct = Player(seed: 7)
  (one, two, three) = (player.face(1), player.face(2), player.face(3))
  first = player.press("")
  expect player.expect_gallery("k1k2k3g23", [one, two, three], [2, 3]).contains("+2 kept")
  expect player.expect_gallery("d2", [one, none, three], [3])
    .contains("+1 kept  Dropped the face in place 2. u undoes it.")
  expect player.expect_gallery("u", [one, two, three], [3])
    .contains("+1 kept  Brought the face back to place 2.")
  player.expect_refusal("u", no_drop)

  // Only the last drop is remembered.
  expect not player.expect_gallery("d1d3u", [none, two, three]).contains("kept")
  expect player.expect_gallery("u", [none, two, three]).contains(no_drop)

  // It outlasts a d that drops nothing, a u at a prompt, a u among the nine and a new litter.
  _ = player.expect_gallery("d2", [none, none, three])
  player.expect_refusal("d1", "Place 1 is empty.")
  expect player.expect_gallery("du", [none, none, three]).contains("d drop")
  expect player.press("gu") == first
  expect player.press("27 ") == direct.press("27 ") and player.fingerprint() == "2f13b7bb"
  _ = player.expect_gallery("g", [none, none, three])
  expect player.expect_gallery("u", [none, two, three]).contains("back to place 2.")
}

test "a full gallery's drop and return are told whole on the smallest terminal" {
  var player = Player((77, 22), seed: 7)
  nine = places_with(player.faces())
  stars = [1, 2, 3, 4, 5, 6, 7, 8]
  _ = player.press("??k1k2k3k4k5k6k7k8k9g123456789")
  expect player.expect_gallery("d9", nine[..8], stars).trim_end()
    == " Gallery  Gen 1  +8 kept  Dropped the face in place 9. u undoes it.  lively"
  expect player.expect_gallery("u", nine, stars).contains("+8 kept  Brought the face back")
}

test "u only cancels a prompt or closes the help, and does nothing with Alt or Ctrl" {
  var player = Player()
  before = player.press_and_dismiss("k1gd1")
  expect player.press(each("su", "du", "?u", "gkug", "\x1bu", "\x15", "U")) == before
  expect stored_faces() == places_with([]) and player.press("u").contains("back to place 1.")
}

test "a face that's brought back has lost its stars in every nine, and breeds like any other" {
  var player = Player(), direct = Player()
  _ = player.press("k2k7g12 g12d1u")
  expect starred_numbers(player.press("")) == [2] and starred_numbers(player.press("gbg")) == [2]
  expect player.press("1 ") == direct.press("27 b ")
}

test "u leaves alone a face that has taken the place, whichever run kept it" {
  var player = Player((77, 24), seed: 7), other = Player(seed: 7)
  (one, two, three) = (player.face(1), player.face(2), player.face(3))
  _ = player.press("k1k2g2d1")
  _ = if each(true, false) { player.press("gk3g") } else { other.press("k3") }
  expect player.expect_gallery("u", [three, two, one], [2])
    .contains("+1 kept  Brought the face back to place 3, not its old one.")
}

test "u names the place of a face with the same features, and doesn't take that for its own" {
  walrus = uniform(11)
  (twin, words) = each(
    (walrus, "That face is already kept, in place"),
    (Face { ..walrus, width: 2 }, "Not brought back: place"),
    (Face { ..walrus, eye_spacing: 0 }, "Not brought back: place"),
  )

  // The twin goes in the walrus's own place, or in a lower one.
  (keys, place) = each(("gd2", 1), ("gd1d2", 0))
  var player = Player((77, 24))
  for face in [uniform(0), walrus] { _ = gallery_file.keep(face) }
  _ = player.press(keys)
  _ = gallery_file.keep(twin)
  before = stored_faces()
  expect player.expect_gallery("u", before).contains("{words} {place + 1}")

  expect gallery_file.drop(place, keeper_at(gallery_file.load(), place)).1
  expect player.press("u").contains("back to place 2.") and stored_faces()[1] == walrus
}

test "a u that fails says why, and can be tried again" {
  var player = Player((77, 24))
  _ = player.press("k1k2g2d1")
  good = io.read("kept-faces.dat")
  match each(0..3) {
    0 => {
      Fs.free_bytes = 0
      player.expect_refusal("u", "can't be stored: the disk is full.")
      Fs.free_bytes = 1 << 20
    }
    1 => {
      _lock = io.lock("./")
      player.expect_refusal("u", "can't be stored: ")
    }
    else => {
      io.save("kept-faces.dat", "hello")
      player.expect_refusal("u", "its file is damaged.")
      expect io.read_text("kept-faces.dat") == "hello"
      io.save("kept-faces.dat", good)
    }
  }

  expect io.read("kept-faces.dat") == good
  _ = player.expect_gallery("u", places_with(player.faces()[..2]), [2])
}

test "a d that fails, or finds its face gone, leaves the drop before it to be taken back" {
  var player = Player(), other = Player()
  var kept = places_with(player.faces()[..2])
  _ = player.press("k1k2gd1")
  if each(true, false) {
    Fs.free_bytes = 0
    expect player.press("d2").contains("can't be stored")
    Fs.free_bytes = 1 << 20
  } else {
    _ = other.press("gd2")
    expect player.press("d2").contains("already dropped")
    kept[1] = none
  }

  expect player.expect_gallery("u", kept).contains("back to place 1.")
}

test "a drop that's in doubt can be taken back" {
  var player = Player()
  _ = player.press("k1k2g12")
  Fs.syncs_before_failure = 1  // The new file is synced, but not its name.
  expect player.press("d1").contains("in doubt") and stored_faces()[0] is none
  Fs.syncs_before_failure = none
  _ = player.expect_gallery("u", places_with(player.faces()[..2]), [2])
}

test "u undoes nothing that another run has kept or dropped, and each run has its own drop" {
  var player = Player(seed: 7), other = Player(seed: 8)
  (one, two, three, four) = (player.face(1), player.face(2), player.face(3), player.face(4))
  _ = player.press("k1k2k3k4g12d4")
  expect other.press("gu").contains(no_drop)
  _ = other.press("d3gk1gd2")
  newcomer = other.face(1)

  // The star on the face that the other run dropped goes with it, as it would after a keep.
  _ = player.expect_gallery("u", [one, none, newcomer, four], [1])
  _ = other.expect_gallery("u", [one, two, newcomer, four])
  expect not stored_faces().has(three)
}

test "another run's star or late d doesn't reach a face that was dropped and brought back" {
  var player = Player(), other = Player()
  _ = player.press("k1")
  _ = other.press("g1")
  _ = player.press("gd1u")
  _ = other.expect_gallery(each("gg", "d1", " "), [player.face(1)])
}

test "a face whose place was taken returns to the lowest empty one, and u says so" {
  var player = Player(each((80, 24), (77, 22)), seed: 7), next_run = Player(seed: 7)
  (one, two, three, five) = (player.face(1), player.face(2), player.face(3), player.face(5))
  expect player.expect_gallery("k1k2k3gd2gk5g2u", [one, five, three, two], [2])
    .contains("+1 kept  Brought the face back to place 4, not its old one.")
  player.expect_refusal("u", no_drop)
  _ = next_run.expect_gallery("g", [one, five, three, two])
}

test "a face returns to its own place, though a lower one is empty" {
  var player = Player(seed: 7)
  (two, three) = (player.face(2), player.face(3))
  expect player.expect_gallery("k1k2k3gd1d3u", [none, two, three]).contains("back to place 3.")
}

test "u is refused by a full gallery, and works once another run has made room" {
  var player = Player(each((80, 24), (77, 22)), seed: 7), other = Player(seed: 8)
  var kept = places_with(player.faces())
  four = copy kept[3]
  _ = player.press("k1k2k3k4k5k6k7k8k9gd4g27 k1g1")
  kept[3] = player.face(1)
  expect player.expect_gallery("u", kept, [1])
    .contains("+1 kept  No room: the gallery is full. A new drop would forget the face.")

  _ = other.press("gd9")
  kept[8] = four
  expect player.expect_gallery("u", kept, [1]).contains("back to place 9, not its old one.")
}

const open_again = "Not dropped: that face is new. Open the gallery again."
const too_small = "Terminal too small: nothing dropped."

// A run that has faces 1 and 2 on its gallery's screen, and the face that another run has since put
// in place 1.
fn player_and_newcomer() -> (Player, Face) {
  var player = Player(seed: 7), other = Player(seed: 8)
  _ = player.press("k1k2g")
  _ = other.press("gd1gk1")
  (player, other.face(1))
}

test "a second d leaves another run's new face alone, until the gallery is opened again" {
  var (player, newcomer) = player_and_newcomer()
  two = player.face(2)
  is_one_burst = each(true, false)
  if not is_one_burst {
    _ = player.press("d1")
    player.session.advance(each(250ms, 1m))
  }

  keys = if is_one_burst { "d1d1" } else { "d1" }
  expect player.expect_gallery(keys, [newcomer, two]).contains(open_again)
  player.expect_refusal("u", no_drop)
  player.expect_refusal("??d1", open_again)
  _ = player.expect_gallery("ggd1", [none, two])
}

test "a new face that a drop brings to light isn't dropped, but one that u brings back is" {
  var (player, newcomer) = player_and_newcomer()
  two = player.face(2)
  expect player.expect_gallery("d2d1", [newcomer]).contains(open_again)
  _ = player.expect_gallery("u", [newcomer, two])
  player.expect_refusal("d1", open_again)
  _ = player.expect_gallery("d2", [newcomer])
}

test "a face that's too new to drop can be starred, saved and bred" {
  var (player, newcomer) = player_and_newcomer()
  _ = player.expect_gallery("d11s1", [newcomer, player.face(2)], [1])
  expect [cropped(saved_lines("face-1.txt"))] == pictures_of([newcomer])
  expect status_of(player.press(" ")).starts_with(" Gen 2  ")
  player.expect_children_of([newcomer])
}

test "d drops nothing on a terminal that's too small for the faces, and says so" {
  (size, is_too_small) = each(((76, 22), true), ((80, 21), true), ((77, 22), false))
  var player = Player(size, seed: 7)
  _ = player.press("k1k2g")
  for keys in ["d1", "d2", "d3"] {
    expect status_of(player.press(keys)).contains(too_small) == is_too_small
  }

  expect stored_faces() == places_with(if is_too_small { player.faces()[..2] } else { [] })
}

test "a terminal that shrinks after the d stops the drop, and u still has the one before" {
  var player = Player(seed: 7)
  (one, two) = (player.face(1), player.face(2))
  _ = player.press("k1k2gd1d")
  player.session.resize((60, 20))
  expect status_of(player.press("2")).contains(too_small)
  expect player.press("u").contains("back to place 1.")
  player.session.resize((80, 24))
  _ = player.expect_gallery("", [one, two])
  _ = player.expect_gallery("d2", [one])
}

test "a terminal that has shrunk stops a drop, even before the screen is drawn again" {
  var player = Player()
  _ = player.press("k1gd")
  (Terminal.columns, Terminal.rows) = each((76, 22), (77, 21))
  expect player.expect_gallery("1", [player.face(1)]).contains(too_small)
}

// With few places and faces, two runs often meet at the same one.
type Few = Int where 0 <= it < 3

// What happens while I'm in the gallery.
type Happening =
  | i_drop(Few)
  | i_take_back
  | i_reopen
  | i_star_and_save(Few)
  | it_shrinks
  | it_grows
  | other_drops(Few)
  | other_keeps(Few)
  | other_takes_back
  | other_replaces(Few, Few)

fn Happening.other_runs_keys(self) -> Text {
  match self {
    :other_drops(place) => "gd{place + 1}g"
    :other_keeps(slot) => "k{slot + 1}"
    :other_takes_back => "gug"
    :other_replaces(place, slot) => "gd{place + 1}gk{slot + 1}"
    else => ""
  }
}

test "whatever another run and the terminal do, d drops just the faces that I could have seen" (
  happenings: List<Happening>,
  is_same_seed: Bool,
) {
  set_time_limit(120s)
  var player = Player(seed: 7), other = Player(seed: if is_same_seed { 7 } else { 8 })
  _ = player.press("k1k2k3g")
  var is_from_other_run = [false; 9], is_shown = true
  var last_drop: Face? = none
  for happening in happenings.first_items(30) {
    var expected = stored_faces()
    match happening {
      :i_drop(place) => {
        if is_shown and not is_from_other_run[place] and expected[place] is not none {
          last_drop = expected[place].take()
        }

        _ = player.press("d{place + 1}")
      }
      :i_take_back => {
        _ = player.press("u")
        if last_drop is some(face) and expected.all(kept => kept?.styles != face.styles) {
          place = stored_faces().find(face) else panic("the face didn't return")
          expect expected[place] is none
          (expected[place], is_from_other_run[place], last_drop) = (face, false, none)
        }
      }
      :i_reopen => {
        _ = player.press("gg")
        is_from_other_run = [false; 9]
      }
      :i_star_and_save(place) => _ = player.press("{place + 1}s{place + 1}??")
      :it_shrinks | :it_grows => {
        is_shown = happening is :it_grows
        player.session.resize(if is_shown { (77, 22) } else { (76, 22) })
      }
      else => {
        before = gallery_file.load()
        _ = other.press(happening.other_runs_keys())
        for place, keeper in gallery_file.load().places {
          if keeper != before.places[place] { is_from_other_run[place] = true }
        }

        continue
      }
    }

    expect stored_faces() == expected
  }
}
