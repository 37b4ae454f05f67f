// The other keys for each command, and keys that have none.
import io
import system { FakeDisk }
import unix { FakeTerminal }
import ./player { Player, stored_faces }
import ./screens { starred_numbers }

with Fs, Disk, FileInfo, FileControl = FakeDisk.new(), Terminal = FakeTerminal.new()

// Terminals differ in what they send for a key, by their settings and their keypad's mode.
table OtherKey | codes: List<Text>      | main_key: Str {
  enter        | ["\r", "\n", "\x1bOM"] | " "
  underscore   | ["_"]                  | "-"
  down         | ["\x1b[B", "\x1bOB"]   | "-"
  equals       | ["="]                  | "+"
  up           | ["\x1b[A", "\x1bOA"]   | "+"
  left         | ["\x1b[D", "\x1bOD"]   | "b"
  backspace    | ["\x7f", "\x08"]       | "b"
  right        | ["\x1b[C", "\x1bOC"]   | "f"
}

test "the other keys for a command do just what its main key does, however they're sent" {
  other_key = each(OtherKey.all)
  (key, main_key) = (each(other_key.codes), other_key.main_key)

  // Every command has something to do in the second of three generations.
  var player = Player(), other = Player()
  before = player.press("27 4 b11")
  _ = other.press("27 4 b11")
  screen = player.press(key)
  expect screen == other.press(main_key) and screen != before
}

test "the other keys do what the main key does on each screen, and at each prompt or message" {
  other_key = each(OtherKey.all)
  code = each(other_key.codes)
  lead_up = each("k1", "k", "s", "?", "11", "g", "g1", "g3", "gd", "gs", "g?")
  outcomes = [code, Text(other_key.main_key)].map(key => {
    for name in io.list_names(".") { io.remove("./{name}") }
    var player = Player()
    (player.press("k227 4 b" + lead_up + key), stored_faces(), io.list_names("."))
  })

  expect outcomes[0] == outcomes[1]
}

test "the keypad's 1 and Enter, as tmux sends them, breed the litter that 1 and Space do" {
  var player = Player(seed: 7), direct = Player(seed: 7)
  expect player.press("1\n") == direct.press("1 ")
}

test "a line feed only cancels a prompt" {
  var player = Player(seed: 7)
  before = player.press("1")
  expect player.press("k\n") == before and starred_numbers(before) == [1]
  expect io.list_names(".").is_empty()
}

test "a key that has no command changes nothing" {
  var player = Player()
  before = player.press("27 4 b11")
  expect player.press(each("0", "x", "B", "Q", "é", "٣", "\t", "\x1b", "\x1b1", "\x02")) == before
  expect not player.session.has_quit()
}
