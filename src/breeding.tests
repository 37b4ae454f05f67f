// Starring the nine, setting mutation and breeding, by their keys.
import system { FakeDisk }
import unix { FakeTerminal }
import ./likeness { in_common, surprises }
import ./player { Player }
import ./screens { pictures_of, pictures_on, starred_numbers }

with Fs, Disk, FileInfo, FileControl = FakeDisk.new(), Terminal = FakeTerminal.new()

test "a number stars a face, and unstars it the second time" {
  var player = Player()
  expect player.press("").count("★") == 0
  expect player.press("195").count("★") == 3
  expect player.press("5").count("★") == 2
  expect player.press("0").count("★") == 2  // No face has that number.
  expect player.state.app.current().stars
    == [true, false, false, false, false, false, false, false, true]
}

test "a number stars the face under that number, and that's the face that breeds" {
  var player = Player()
  number = each(1..10)
  screen = player.press("{number}")
  expect starred_numbers(screen) == [number]

  // Strangers share no feature, so the children can take after only one of them.
  chosen = pictures_on(screen)[number - 1]
  parent = player.faces().first_where(face => pictures_of([face]) == [chosen])
    else panic("that face isn't in the litter")
  _ = player.press(" ")
  for child in player.faces() { expect in_common(child, parent).size >= 5 }
}

test "Space or Enter breeds the starred faces, and their children start unstarred" {
  var player = Player()
  parent = player.face(7)
  screen = player.press("7" + each(" ", "\r"))
  expect screen.count("★") == 0
  expect pictures_on(screen) == pictures_of(player.faces())
  for child in player.faces() { expect in_common(child, parent).size >= 5 }
}

test "- and + make mutation tamer and wilder, and stop at the ends" {
  var player = Player((88, 24))
  expect player.press("").contains("mutation: lively")
  expect player.press("+").contains("mutation: wild")
  expect player.press("=++").contains("mutation: feral")
  expect player.press("---").contains("mutation: gentle")
  expect player.press("---").contains("mutation: tame")
}

test "the mutation setting reaches the children" {
  var tame = Player(), feral = Player()
  parents = copy tame.faces()[..2]
  _ = tame.press("--12 ")
  _ = feral.press("++12 ")
  totals = [tame, feral].map(player => player.faces().sum(child => surprises(child, parents)))
  expect totals[0] <= 3 and totals[1] >= 15
}

test "a seed and the keys breed the faces that they always have" {
  var player = Player(seed: 7), fingerprints = List<Text>()
  for keys in ["", "27 ", "1 ", "bb ", "5 ", "bbf+3 ", "bbff9 "] {
    _ = player.press(keys)
    fingerprints.push(player.fingerprint())
  }

  expect fingerprints.join(" ") == "21c66428 2f13b7bb 32de8ee8 89920753 07bf3daf 7158760a b7c0c724"
}
