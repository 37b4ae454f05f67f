// How the faces are laid out on terminals of each size, and how they blink.
import system { FakeDisk }
import unix { FakeTerminal }
import ./player { Player, saved_lines }
import ./portrait
import ./screens { cropped, pictures_of, pictures_on }

with Fs, Disk, FileInfo, FileControl = FakeDisk.new(), Terminal = FakeTerminal.new()

test "all nine faces are whole on any terminal that's large enough, and tall if they fit" {
  size = each((77, 22), (78, 23), (80, 24), (121, 32), (77, 33), (200, 60))
  var player = Player(size, u64(each(0..4)))
  screen = player.press(each("", "123456789"))
  height: portrait.Height = if size.1 >= 33 { :tall } else { :short }
  expect pictures_on(screen) == pictures_of(player.faces(), height)
}

test "a terminal that's too small says what's needed" {
  var player = Player(each((76, 24), (80, 21)))
  expect player.press("").contains("at least 77 by 22")
}

test "the keys work on a terminal that's too small, and the faces return when it grows" {
  var cramped = Player(), roomy = Player()
  _ = cramped.press("")
  cramped.session.resize(each((76, 24), (80, 21), (10, 2), (1, 1)))
  expect not cramped.press("27 +4 bs3").contains("│")
  _ = roomy.press("27 +4 bs3")
  expect saved_lines("face-1.txt") == saved_lines("face-2.txt")

  cramped.session.resize((80, 24))
  expect cramped.press_and_dismiss("") == roomy.press_and_dismiss("")
}

test "one face blinks now and then, and opens its eyes again" {
  var player = Player()
  staring = player.press("")
  faces = player.faces()
  for _ in 0..5 {
    player.session.advance(700ms)
    screen = player.press("")
    cell = player.state.blinker else panic("nobody is blinking")
    var pictures = pictures_of(faces)
    pictures[cell] = cropped(portrait.lines(faces[cell], :short, is_blinking: true))
    expect pictures_on(screen) == pictures and screen != staring
    player.session.advance(150ms)
    expect player.press("") == staring
  }
}

test "every face gets its turn to blink" {
  var player = Player(), blinkers = Set<Int>()
  staring = pictures_on(player.press(""))
  for _ in 0..150 {
    player.session.advance(700ms)
    for cell, picture in pictures_on(player.press("")) {
      if picture != staring[cell] { blinkers.add(cell) }
    }

    player.session.advance(150ms)
    _ = player.press("")
  }

  expect blinkers.size == 9
}
