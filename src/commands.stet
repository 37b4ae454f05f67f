// Carries out the commands, apart from d and u, which drops.stet has. Each returns its message, if
// it has one.
import ./album
import ./app { App, Move }
import ./gallery { Place, place_count }
import ./gallery_file
import ./grid { Cell }
import ./layout { TerminalSize }
import ./litter { Slot }
import ./message { Message }
import ./portrait
import ./state { State }

pub fn go(edit app: App, move: Move) -> Message? {
  if app.go(move) { none } else { :nowhere_to_go(move) }
}

pub fn star_kept_face(edit app: App, place: Place) -> Message? {
  if app.toggle_kept_star(place) { none } else { :empty_place(place) }
}

pub fn breed(edit state: State) -> Message? {
  // The parents are those that were starred on the screen, whatever other runs have done since.
  claim before App.breed(app) {
    app.current() == (old state).app.current() and every place in 0..place_count {
      app.starred_keeper(place) == (old state).app.starred_keeper(place)
    }
  }

  claim never uses files except [files.read]

  // Another run may have dropped a starred face. A gallery that can't be read doesn't stop
  // breeding, since this run still has the faces.
  stars = state.app.current().kept_stars
  if stars.has(true) {
    state.app.see_gallery(gallery_file.load() catch _ { state.app.gallery })
  }

  if state.app.current().kept_stars != stars { return :starred_face_gone }
  if not state.app.breed() {
    count = state.app.parents().size
    return if count == 0 { :no_parent } else { :too_many_parents(count) }
  }

  state.screen = :nine
  none
}

pub fn open_gallery(edit state: State) -> Message? {
  // Merely looking writes nothing.
  claim never uses files except [files.read]

  now = gallery_file.load() catch e { return :gallery_failed(e) }
  state.app.see_gallery(now)
  state.drops.note_opening(now)
  state.screen = :gallery
  none
}

// The face is saved at the height that it has on the screen, and with its eyes open.
pub fn save(state: State, cell: Cell, size: TerminalSize) -> Message {
  claim album.save.calls.size == Int(state.face_at(cell) is not none)

  face = state.face_at(cell) else return :empty_place(cell)
  name = album.save(portrait.lines(face, size.portrait_height())) catch e { return :not_saved(e) }
  :saved(cell, name)
}

pub fn keep(edit app: App, slot: Slot) -> Message {
  face = app.current().litter.faces[slot]
  (now, keeping) = gallery_file.keep(face) catch e { return :gallery_failed(e) }
  app.see_gallery(now)
  match keeping {
    :added(place) => :kept(slot, place)
    :already_at(place) => :already_kept(place)
    :full => :no_room_to_keep
  }
}
