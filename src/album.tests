import sim
import system { FakeDisk }
import tasks

with Fs, Disk, FileInfo, FileControl = FakeDisk.new()

test "a picture is saved without its padding" {
  expect save(["     ", " (.) ", "  -  "]) == "face-1.txt"
  expect io.read_text("face-1.txt") == " (.)\n  -\n"
}

test "a name that's taken is left alone" {
  io.save("face-1.txt", "mine")
  io.make_folders("face-2.txt")
  expect save(["new"]) == "face-3.txt"
  expect io.read_text("face-1.txt") == "mine" and io.read_text("face-3.txt") == "new\n"
}

test "several saves at once each get a file of their own" {
  pictures: List<Text> = ["a", "b", "c"]
  names = tasks.map(pictures, picture => save([picture]))
  for at, name in names { expect io.read_text("./{name}") == "{pictures[at]}\n" }
}

test "whatever fails, an old file is kept, and a new one is whole" {
  io.save("face-1.txt", "mine")
  saved_as = simulate(() => sim.with_crashes(() => some(save(["new", "face"])) catch _ { none }))

  Disk.restart(Sim.below(9))
  expect io.read_text("face-1.txt") == "mine"
  if saved_as is some(name) { expect io.exists("./{name}") and name != "face-1.txt" }
  for name in io.list_names(".") {
    if name.starts_with("face-") and name != "face-1.txt" {
      expect io.read_text("./{name}") == "new\nface\n"
    }
  }
}
