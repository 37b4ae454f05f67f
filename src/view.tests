// A Session runs the view with no terminal.
import ./portrait

type Player { app: App, session: ui.Session }

fn Player.new(size: (Int, Int) = (80, 24), seed: u64 = 1) -> Player {
  Player { app: App.new(seed), session: ui.Session.new(size) }
}

// Types the keys, and returns the text that's then on the screen.
fn Player.press(edit self, keys: Str) -> Text {
  @session.send_keys(keys)
  edit app = @app
  @session.render((edit provider) => with ui.View = edit provider { show(edit app) }).text()
}

// Whether all of `picture` is on the screen, with each line directly below the one before.
fn shows(screen: Str, picture: [Text]) -> Bool {
  rows = screen.lines().map(line => line.char_list())
  for top in 0..=rows.size - picture.size {
    for left in 0..rows[top].size {
      var is_here = true
      for down, line in picture {
        start = left + line.size - line.trim_start().size
        drawn = line.trim().char_list()
        row = rows[top + down]
        is_here = start + drawn.size <= row.size and row[start..start + drawn.size] == drawn
        if not is_here { break }
      }

      if is_here { return true }
    }
  }

  false
}

test "all nine faces are whole on any terminal that's large enough" {
  var player = Player(each((77, 22), (78, 23), (80, 24), (121, 31), (200, 60)), u64(each(0..4)))
  screen = player.press(each("", "123456789"))
  for face in player.app.current.litter.faces { expect shows(screen, portrait.lines(face)) }
}

test "a terminal that's too small says what's needed" {
  var player = Player(each((76, 24), (80, 21)))
  expect player.press("").contains("at least 77 by 22")
}

test "a number marks a favorite, and unmarks it the second time" {
  var player = Player()
  expect player.press("").count("★") == 0
  expect player.press("195").count("★") == 3
  expect player.press("50").count("★") == 2
  expect player.app.current.is_favorite
    == [true, false, false, false, false, false, false, false, true]
}
