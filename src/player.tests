// A Player types keys into the view and reads its screen, with no terminal. A file of tests that
// uses one has to provide a FakeDisk and a FakeTerminal.
import codec
import io
import sha256
import extra/term_ui as ui
import ./app { App }
import ./face { Face }
import ./gallery_file
import ./likeness { takes_after }
import ./notice { next_frame }
import ./screens { grid_of, pictures_in_gallery, pictures_on, starred_numbers, status_of }
import ./state { State }
import ./view

pub data Player { state: State, session: ui.Session }

pub fn Player.new(size: (Int, Int) = (80, 24), seed: u64 = 1) -> Player {
  Player { state: State { app: App.new(seed) }, session: ui.Session.new(size) }
}

// Types the keys, and returns the text that's then on the screen.
pub fn Player.press(edit self, keys: Str) -> Text {
  @session.send_keys(keys)
  edit state = @state
  @session.render((edit provider) => with ui.View = edit provider { view.show(edit state) }).text()
}

// Types the keys, and returns the screen without any message that they gave.
pub fn Player.press_and_dismiss(edit self, keys: Str) -> Text {
  key_with_no_command = "0"
  @press(keys + key_with_no_command)
}

// Lets this long pass from the frame after this one, which is when a notice's time starts.
pub fn Player.wait(edit self, time: Duration) {
  @session.advance(next_frame)
  _ = @press("")
  @session.advance(time)
}

pub fn Player.faces(self) -> List<Face> { @state.app.current().litter.faces }

// The face that has this number, from 1, among the current nine.
pub fn Player.face(self, number: Int) -> Face { @faces()[number - 1] }

// A short hash of the nine faces' features.
pub fn Player.fingerprint(self) -> Text {
  genes = @faces().map(face => "{face.styles[..]} {face.width} {face.eye_spacing}")
  codec.hex(sha256.sha256(genes.join("\n"))[..4])
}

// A player at this generation, on a litter that has so many older and newer ones beside it.
pub fn player_at(generation: Int, older: Int, newer: Int, has_children: Bool) -> Player {
  var player = Player()
  edit app = player.state.app
  for _ in 1..generation {
    app.toggle_star(0)
    expect app.breed()
  }

  for _ in 0..older + newer { expect app.go(:back) and app.breed() }
  for _ in 0..newer { expect app.go(:older) }
  if has_children {
    app.toggle_star(0)
    expect app.breed() and app.go(:back)
    app.toggle_star(0)
  }

  player
}

pub fn saved_lines(name: Str) -> List<Text> {
  io.read_text("./{name}").lines().map(line => Text(line))
}

pub fn stored_faces() -> List<Face?> { gallery_file.load().places[..].map(place => place?.face) }

// These faces in the first places of a gallery, and then its empty places.
pub fn places_with(faces: [Face]) -> List<Face?> { List.filled_by(9, place => faces.get(place)) }

pub const no_drop = "There's no drop to take back."
pub const open_again = "Not dropped: that face is new. Open the gallery again."

// Types the keys, and expects these faces and stars, and these whereabouts on the status line.
pub fn Player.expect_at(edit self, keys: Str, grid: Str, whereabouts: Str) {
  screen = @press_and_dismiss(keys)
  expect grid_of(screen) == grid and status_of(screen).starts_with(" {whereabouts}  ")
}

// Types a key, and expects it to change nothing, and say this.
pub fn Player.expect_refusal(edit self, key: Str, words: Str) {
  before = @press_and_dismiss("")
  screen = @press(key)
  expect grid_of(screen) == grid_of(before) and status_of(screen).contains(words)
  expect @press_and_dismiss("") == before
}

// Expects each of the nine to take after one of these, and each of these to have a child.
pub fn Player.expect_children_of(self, parents: [Face]) {
  expect @faces().all(child => parents.any(parent => takes_after(child, parent)))
  expect parents.all(parent => @faces().any(child => takes_after(child, parent)))
}

// Types the keys, and expects these faces to be shown and stored, with these stars. Returns the
// status line.
pub fn Player.expect_gallery(edit self, keys: Str, faces: [Face?], stars: [Int] = []) -> Text {
  screen = @press(keys)
  expect pictures_on(screen) == pictures_in_gallery(faces) and starred_numbers(screen) == stars
  expect stored_faces() == faces + List<Face?>.filled(9 - faces.size, none)
  status_of(screen)
}
