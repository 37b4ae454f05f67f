// The page that ? shows.
import system { FakeDisk }
import unix { FakeTerminal }
import ./player { Player }

with Fs, Disk, FileInfo, FileControl = FakeDisk.new(), Terminal = FakeTerminal.new()

// The page of help, without the blank rows and the status line below it.
fn help_at(size: (Int, Int)) -> Text {
  var player = Player(size)
  player.press("?").cut_last('\n').0.trim_end()
}

test "every key is listed on the narrowest terminal" {
  var player = Player((77, 22))
  expect player.press("").contains("s save  ? help  q quit")

  // No line of the page is cut, at its end or at the bottom of the screen.
  page = player.press(each("?", "g?"))
  expect page.starts_with(help_at((200, 60)))
  words = page.replace(",", " ").words().list()
  keys = "1 9 Space Enter - _ Down + = Up s ? q b Left (Backspace f Right [ ] k g d u"
  for key in keys.words() { expect words.has(key) }
}

test "any key closes the help, and does nothing else" {
  var player = Player()
  before = player.press("k11" + each("", "g1"))
  expect player.press("?").contains("Press any key to close")
  expect player.press(each("?", "\x1b", " ", "1", "g", "q", "\x07")) == before
  expect not player.session.has_quit()
}
