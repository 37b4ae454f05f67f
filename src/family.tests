// Going back, forward and between litters, with b, f, [ and ].
import io
import system { FakeDisk }
import unix { FakeTerminal }
import ./player { Player, saved_lines }
import ./screens { cropped, grid_of, pictures_on, starred_in_grid, starred_numbers }

with Fs, Disk, FileInfo, FileControl = FakeDisk.new(), Terminal = FakeTerminal.new()

test "b brings back the very same faces and stars, and f returns" {
  var player = Player()
  first = player.press("27")
  second = player.press(" 4")
  third = player.press("+ ")
  expect third.contains("Gen 3") and grid_of(third) != grid_of(second)
  expect grid_of(player.press("b")) == grid_of(second)
  expect grid_of(player.press("b")) == grid_of(first)
  expect player.press("b").contains("This is the first generation")
  expect player.press("ff") == third
  expect player.press("f").contains("This is the newest generation")
}

test "breeding again after going back gives a new litter" {
  var player = Player()
  first_try = player.press("27 ")
  second_try = player.press("b ")
  expect second_try.contains("Gen 2") and second_try != first_try
}

test "a litter that's bred after going back has no children, and the same parents" {
  var player = Player()
  first = player.press("27")
  second = player.press(" 4 5 bbb ")
  screen = player.press("f")
  expect screen.contains("This is the newest generation") and grid_of(screen) == grid_of(second)
  expect grid_of(player.press("b")) == grid_of(first)
}

test "a stray Space among the grandparents loses neither children nor grandchildren" {
  var player = Player(seed: 7)
  children = grid_of(player.press("27 1"))
  grandchildren = grid_of(player.press(" "))
  _ = player.press("bb ")
  expect grid_of(player.press("[")) == children
  expect grid_of(player.press("f")) == grandchildren
}

test "a lone litter has no number, and [ and ] say that there's no other" {
  var player = Player(seed: 7)
  (keys, whereabouts) = each(("", "Gen 1"), ("27 ", "Gen 2"))
  faces = grid_of(player.press(keys))
  player.expect_refusal("[", "no older litter")
  player.expect_refusal("]", "no newer litter")
  player.expect_at("", faces, whereabouts)
}

test "a walk around a family with three litters from the first nine" {
  var player = Player(seed: 7)
  first = grid_of(player.press("27"))
  a = grid_of(player.press(" 1"))
  a1 = grid_of(player.press(" "))
  unstarred_b = grid_of(player.press("bb "))
  expect unstarred_b.count("★") == 0 and starred_in_grid(a) == [1]
  player.expect_at("", unstarred_b, "Gen 2 (2/2)")
  player.expect_at("[", a, "Gen 2 (1/2)")
  player.expect_at("f", a1, "Gen 3")

  // f goes to the litter that was seen last, and not to the newest.
  player.expect_at("bbf", a, "Gen 2 (1/2)")
  player.expect_at("]", unstarred_b, "Gen 2 (2/2)")
  player.expect_refusal("]", "no newer litter")
  player.expect_refusal("f", "newest generation")

  // Cousins are out of reach, and each nine remembers its own children.
  b = grid_of(player.press("5"))
  b1 = grid_of(player.press(" "))
  player.expect_refusal("[", "no older litter")
  player.expect_at("", b1, "Gen 3")
  player.expect_at("b[f", a1, "Gen 3")
  player.expect_at("b]f", b1, "Gen 3")

  // Litters are numbered together, whichever parents they came from.
  player.expect_at("b[b", first, "Gen 1")
  expect starred_numbers(player.press("")) == [2, 7] and player.press("27").count("★") == 0
  player.expect_refusal(" ", "Pick a favorite first")
  player.expect_at("f", a, "Gen 2 (1/2)")
  c = grid_of(player.press("b9 "))
  player.expect_at("", c, "Gen 2 (3/3)")
  player.expect_at("[", b, "Gen 2 (2/3)")

  // At the save prompt, [ only cancels.
  player.expect_at("s[", b, "Gen 2 (2/3)")
  expect not io.exists("face-1.txt")
  player.expect_at("[s3", a, "Gen 2 (1/3)")
  expect cropped(saved_lines("face-1.txt")) == pictures_on(player.press(""))[2]
}

test "moving about has no effect on what's bred from the same parents" {
  var direct = Player(), wanderer = Player()
  _ = direct.press("27 1 bb ")
  _ = wanderer.press("27 1 bb " + each("[]", "[fb]", "b[]ff", "[ffbb]f]]"))
  expect wanderer.press("3 ") == direct.press("3 ")
}

test "going back and forward leaves the mutation setting alone" {
  var player = Player((88, 24))
  _ = player.press("-1 ++")
  expect player.press_and_dismiss("b")
    .contains("Gen 1  1-9 pick  space breed  -/+ wild  b back  f forward")
  expect player.press("+f").contains("Gen 2  1-9 pick  space breed  -/+ mutation: feral")
}
