// How long a message stays on the status line.
import system { FakeDisk }
import unix { FakeTerminal }
import ./player { Player }

with Fs, Disk, FileInfo, FileControl = FakeDisk.new(), Terminal = FakeTerminal.new()

test "breeding with no star only says what to do, until the next key or for a while" {
  var player = Player()
  before = player.state.app.current().litter
  expect player.press(" ").contains("Pick a favorite first")
  if each(true, false) { _ = player.press("11") } else { player.wait(5s) }
  expect player.press("").contains("Gen 1  1-9 pick")
  expect player.state.app.current().litter == before
}

test "a notice that's given again doesn't vanish with the first" {
  var player = Player()
  _ = player.press(" ")
  player.wait(3900ms)
  _ = player.press(" ")
  player.wait(200ms)
  expect player.press("").contains("Pick a favorite first")
}

test "every notice stays for 4 s from when it appears, whatever came before" {
  // With one generation and no star, each of these gives a notice.
  commands: List<Text> = [" ", "b", "f", "[", "]", "s1"]
  var player = Player()
  _ = player.press(each(commands))
  player.wait(each(100ms, 3900ms, 5s))
  _ = player.press("")
  noticed = player.press(each(commands)).lines()[23]
  player.wait(3900ms)
  expect player.press("").lines()[23] == noticed and not noticed.contains("1-9 pick")
  player.session.advance(100ms)
  expect player.press("").contains("1-9 pick")
}
