// Saving a portrait with s.
import io
import system { FakeDisk }
import unix { FakeTerminal }
import ./player { Player, saved_lines }
import ./portrait
import ./screens { cropped, grid_of, pictures_on, starred_numbers }

with Fs, Disk, FileInfo, FileControl = FakeDisk.new(), Terminal = FakeTerminal.new()

test "s and a number save that face as it is on the screen" {
  (rows, lines) = each((24, 7), (32, 7), (33, 10))
  number = each(1..10)
  var player = Player((80, rows))
  staring = player.press("")
  expect player.press("s").contains("Save which face?")
  screen = player.press("{number}")
  expect screen.contains("Saved face {number} as face-1.txt") and not screen.contains("★")

  saved = saved_lines("face-1.txt")
  face = player.face(number)
  drawn = portrait.lines(face, if lines == 7 { :short } else { :tall })
  expect saved == drawn.filter(line => not line.is_blank()).map(line => Text(line.trim_end()))
  expect cropped(saved) == pictures_on(staring)[number - 1]
}

test "a save takes the face that's there now, after going back or resizing" {
  var player = Player()
  _ = player.press("27 4 bs")
  player.session.resize(each((80, 24), (80, 40)))
  shown = pictures_on(player.press(""))
  _ = player.press("6s8")
  expect cropped(saved_lines("face-1.txt")) == shown[5]
  expect cropped(saved_lines("face-2.txt")) == shown[7]
}

test "a face that's saved in the middle of a blink has its eyes open" {
  var player = Player()
  staring = player.press("")
  player.session.advance(700ms)
  _ = player.press("")
  cell = player.state.blinker else panic("nobody is blinking")
  _ = player.press("s{cell + 1}")
  expect cropped(saved_lines("face-1.txt")) == pictures_on(staring)[cell]
}

test "s in the gallery saves a kept face just as it would have been saved from its litter" {
  var player = Player((80, each(24, 33)))
  expect player.press("k1k5s5 2 gs2").contains("Saved face 2 as face-2.txt")
  expect io.read("face-2.txt") == io.read("face-1.txt")
}

test "any other key cancels a save, and does nothing else" {
  var player = Player()
  before = player.press("1")
  expect player.press("s" + each("\x1b", " ", "0", "q")) == before
  expect not io.exists("face-1.txt") and not player.session.has_quit()
}

test "a key with Ctrl, Alt or Shift cancels a save too, so the next number stars a face" {
  var player = Player()
  before = player.press("")
  expect player.press("s" + each("\x07", "\x1bx", "\x1b3", "\x1b[Z")) == before
  expect starred_numbers(player.press("3")) == [3] and not io.exists("face-1.txt")
}

test "a save that fails says so, and the faces stay" {
  var player = Player()
  before = player.press("")
  Fs.free_bytes = 0
  screen = player.press("s1")
  expect screen.contains("Not saved") and grid_of(screen) == grid_of(before)
  expect not io.exists("face-1.txt")
}
