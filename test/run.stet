// Types into the built program, PROGRAM, on a terminal of its own, and checks what it draws.
//
// Keep this to starting, a few keys, a long family, a full gallery, quitting, and runs in two
// folders, which a fake disk can't have. Test screens with a ui.Session.
import exec
import file_details
import io
import net
import settings
import tasks
import extra/tui

// Plays the program's output on `screen`, which is a terminal emulator, until that shows `text`.
fn wait_for(terminal: net.Conn, edit screen: tui.Pane, text: Str) {
  while not screen.frame(0).text().contains(text) {
    output = tasks.limit_waits(10s, () => terminal.next()) catch _ { none }
    _ = screen.push(output else panic("it didn't show {text}, but {screen.frame(0).text()}"))
  }
}

fn start(folder: Path) -> exec.Child {
  program = settings.program("PROGRAM") else panic("PROGRAM isn't set")
  options = exec.Start {
    input: :terminal,
    output: :terminal,
    rows: 24,
    columns: 80,
    folder,
    input_permit: exec.any_input(),
  }

  :started(child) = exec.start(program, options) else panic("it didn't start")
  child
}

fn quit(child: exec.Child, terminal: net.Conn) {
  terminal.add("q".bytes)

  // Read to the end, since it can't end while the terminal's buffer is full.
  while tasks.limit_waits(10s, () => terminal.next()) is not none {}
  if not exec.wait_for_end(child) is :exited(0) { panic("it didn't end cleanly") }
}

fn play_alone() {
  child = start(".")
  terminal = Exec.stream(child, :input) else panic("it has no terminal")
  var screen = tui.Pane.new(80, 24, 0)
  wait_for(terminal, edit screen, "1-9 pick")
  terminal.add("5".bytes)
  wait_for(terminal, edit screen, "★")
  terminal.add(" s3".bytes)
  wait_for(terminal, edit screen, "Saved face 3 as face-1.txt")
  saved = io.read_text("face-1.txt")
  if saved.lines().size != 7 { panic("that isn't a portrait: {saved}") }
  for line in saved.lines() { wait_for(terminal, edit screen, line.trim()) }
  terminal.add("b".bytes)
  wait_for(terminal, edit screen, "★")
  terminal.add(" ".bytes)
  wait_for(terminal, edit screen, "Gen 2 (2/2)")
  terminal.add(("1 ".repeat(998) + "b [").bytes)
  wait_for(terminal, edit screen, "Gen 1000 (1/2)")
  terminal.add("k1k2k3k4k5k6k7k8k9g123456789".bytes)
  wait_for(terminal, edit screen, "Gallery  Gen 1000 (1/2)  +9 kept")
  terminal.add(" bgd5".bytes)
  wait_for(terminal, edit screen, "+8 kept  Dropped the face in place 5. u undoes it.")
  terminal.add("u".bytes)
  wait_for(terminal, edit screen, "+8 kept  Brought the face back to place 5.")
  terminal.add("gf".bytes)
  wait_for(terminal, edit screen, "Gen 1001")
  if io.list_names(".") != ["face-1.txt", "kept-faces.dat"] { panic("it left other files") }
  quit(child, terminal)
}

// With no seed, each run has faces of its own.
fn share_by_a_link() {
  io.make_folders("linked/sub")
  file_details.make_symlink("sub/kept-faces.dat", "linked/kept-faces.dat")
  (outer_run, inner_run) = (start("linked"), start("linked/sub"))
  outer = Exec.stream(outer_run, :input) else panic("it has no terminal")
  inner = Exec.stream(inner_run, :input) else panic("it has no terminal")
  var outer_screen = tui.Pane.new(80, 24, 0), inner_screen = tui.Pane.new(80, 24, 0)
  wait_for(outer, edit outer_screen, "1-9 pick")
  wait_for(inner, edit inner_screen, "1-9 pick")
  outer.add("k9".bytes)
  wait_for(outer, edit outer_screen, "Kept face 9 in place 1.")

  outer.add("k1k2k3k4".bytes)
  inner.add("k1k2k3k4".bytes)
  wait_for(outer, edit outer_screen, "Kept face 4")
  wait_for(inner, edit inner_screen, "Kept face 4")
  inner.add("g123456789".bytes)
  wait_for(inner, edit inner_screen, "+9 kept")
  if file_details.link_target("linked/kept-faces.dat") != "sub/kept-faces.dat".bytes {
    panic("the link has changed")
  }

  quit(outer_run, outer)
  quit(inner_run, inner)
}

// A fake disk knows nothing of the limits in package.stet, which are what refuses this.
fn refuse_a_link_that_leads_out() {
  io.make_folders("outer/sub")
  io.copy_file("kept-faces.dat", "outer/kept-faces.dat")
  file_details.make_symlink("../kept-faces.dat", "outer/sub/kept-faces.dat")
  child = start("outer/sub")
  terminal = Exec.stream(child, :input) else panic("it has no terminal")
  var screen = tui.Pane.new(80, 24, 0)
  denied = "The gallery can't be read: access is denied."
  steps: List<(Text, Text)> = [
    ("", "1-9 pick"),
    ("g", denied),
    ("k", "Keep which face?"),
    ("2", denied),
    ("s1", "Saved face 1 as face-1.txt"),
    ("27 ", "Gen 2"),
  ]

  for (keys, words) in steps {
    terminal.add(keys.bytes)
    wait_for(terminal, edit screen, words)
  }

  quit(child, terminal)
  if file_details.link_target("outer/sub/kept-faces.dat") != "../kept-faces.dat".bytes
      or io.read("outer/kept-faces.dat") != io.read("kept-faces.dat") {
    panic("the link or the gallery has changed")
  }
}

fn main() {
  play_alone()
  share_by_a_link()
  refuse_a_link_that_leads_out()  // This copies the gallery that play_alone left.
}
