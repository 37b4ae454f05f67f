// What the status line tells of, at every width.
import system { FakeDisk }
import unix { FakeTerminal }
import ./player { Player, player_at }
import ./screens { pictures_on, status_of }

with Fs, Disk, FileInfo, FileControl = FakeDisk.new(), Terminal = FakeTerminal.new()

fn Player.status_at(edit self, columns: Int) -> Text {
  @session.resize((columns, 2))
  status_of(@press("")).trim_end()
}

test "the status line tells of f when there are children to go to" {
  var player = Player()
  expect status_of(player.press_and_dismiss("27 b")).words().has("f")
}

test "no word is cut at generation 1000 on the narrowest terminal" {
  var player = Player((77, 22), seed: 7)
  elder = pictures_on(player.press("1 ".repeat(999)))
  expect not status_of(player.press("b")).contains("…")

  screen = player.press(" ")
  line = status_of(screen).trim_end()
  expect line.starts_with(" Gen 1000 (2/2)  ") and line.ends_with("  q quit")
  expect line.words().has("lively") and line.words().has("[") and pictures_on(screen) != elder

  earlier = player.press("[")
  expect pictures_on(earlier) == elder and earlier.count("★") == 0
  expect status_of(earlier).starts_with(" Gen 1000 (1/2)  ")
}

test "at any width, the status line has whole words, and what matters most while that fits" {
  (generation, older, newer) =
    each((1, 0, 0), (2, 0, 0), (2, 1, 0), (2, 0, 1), (2, 1, 1), (100, 9, 2), (1000, 1, 1))
  has_children = each(false, true)
  var player = player_at(generation, older, newer, has_children)
  player.state.app.mutation = each(:tame, :lively)

  // After these comes the list of keys, a message or the save prompt.
  keys = each("", " ", "s1", "s", if has_children { "fb" } else { "f" })
  _ = player.press(keys)

  count = older + newer + 1
  whereabouts = "Gen {generation}" + if count > 1 { " ({older + 1}/{count})" } else { "" }
  var vital: List<Text> = [whereabouts, player.state.app.mutation.name]
  if has_children { vital.push("f") }
  if older > 0 { vital.push("[") }
  if newer > 0 { vital.push("]") }

  roomy = player.status_at(200)
  notice = player.state.notice.text
  for columns in 1..120 {
    line = player.status_at(columns)
    expect line.words().all(word => roomy.words().has(word) or word == "move")
    if keys == "" and columns >= 77 { expect line.contains("? help") }
    if keys == "s" { continue }  // Every other key only cancels the prompt.
    if columns >= 77 or (notice.is_empty() and columns >= 32) {
      expect vital.all(words => "{line} ".contains(" {words} ")) and line.contains(notice)
    }
  }
}

test "hints are shortened before any is dropped, apart from those for k and g" {
  var player = player_at(2, 1, 1, has_children: true)
  (columns, hints) = each(
    (
      140,
      "1-9 pick  space breed  -/+ mutation: lively  b back  f forward  [ older  ] newer  k keep  g gallery  s save  ? help  q quit",
    ),
    (
      128,
      "1-9 pick  space breed  -/+ mutation: lively  b back  f forward  [ older  ] newer  s save  ? help  q quit",
    ),
    (
      108,
      "1-9 pick  space breed  -/+ lively  b back  f forward  [ older  ] newer  s save  ? help  q quit",
    ),
    (85, "1-9 pick  space breed  -/+ lively  b f [ ] move  s save  ? help  q quit"),
    (84, "space breed  -/+ lively  b f [ ] move  s save  ? help  q quit"),
    (68, "space breed  -/+ lively  b f [ ] move  ? help  q quit"),
    (60, "-/+ lively  b f [ ] move  ? help  q quit"),
    (40, "lively  f [ ]"),
  )

  expect player.status_at(columns) == " Gen 2 (2/3)  {hints}"
}

test "a long message stays whole, with the keys that go somewhere" {
  var player = player_at(2, 1, 1, has_children: true)
  message = "Not saved: " + "why ".repeat(14) + "not"
  player.state.notice.post(message)
  expect player.status_at(78) == " {message}  f [ ]"
  expect player.status_at(71) == " {message}"
}

test "no hint, message or prompt crowds out the count of starred kept faces" {
  (generation, older, newer) = each((1, 0, 0), (100, 9, 2))
  var player = player_at(generation, older, newer, has_children: true)
  _ = player.press("k1k2g12")
  Fs.free_bytes = 0
  keys = each("", "3", "d", "d1", "s1", "?", "g", "gk", "gk1", "gk3", "gs", "gs1")
  _ = player.press(keys)
  roomy = player.status_at(200)
  for columns in 36..120 {
    line = player.status_at(columns)
    expect line.contains(" +2 kept")
      and line.words().all(word => roomy.words().has(word) or word == "move")
    if columns >= 77 { expect line.contains(player.state.notice.text) }
    if columns >= 77 and keys is "" | "g" { expect line.contains("? help") }
  }
}

test "the narrowest gallery tells how to star a face, and then how to breed it" {
  var player = Player((77, 22))
  hints = "space breed  -/+ lively  d drop  g back  ? help"
  expect status_of(player.press("k1g")).trim_end() == " Gallery  Gen 1  1-9 pick  {hints}"
  expect status_of(player.press("1")).trim_end() == " Gallery  Gen 1  +1 kept  {hints}"
}
