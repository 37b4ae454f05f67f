// What d may drop, and what u remembers. Both last only for this run.
import unix { Terminal }
import ./app { App, differ_only_in_kept_stars }
import ./gallery { Dropped, Gallery, Keeper, Place, is_twin, place_count }
import ./gallery_file
import ./layout { TerminalSize }
import ./message { Message }

pub type Drops {
  // The gallery as it was last opened, and what u has brought back since. The screen may have newer
  // faces, which nobody need have seen, so d only drops these.
  pub readonly droppable: [Keeper?; place_count] = [none; place_count],
  pub readonly latest: Dropped? = none,  // what u would bring back
}

pub fn Drops.new() -> Drops { Drops {} }

pub fn Drops.note_opening(edit self, opened: Gallery) { @droppable = opened.places }

// Drops the face that's shown in this place, unless a rule forbids it, and remembers it for u.
pub fn Drops.drop(edit self, edit app: App, place: Place, size: TerminalSize) -> Message {
  // It never asks while no face is shown, or for one that came after the gallery was opened.
  claim before gallery_file.drop(at, seen) { size.fits_faces() and (old @droppable)[at] == seen }

  // The face that's remembered is the very one that was dropped, or may have been.
  claim if gallery_file.drop returned (_, true) or gallery_file.drop failed :in_doubt(_) {
    @latest is some(remembered)
      and remembered.place == place
      and (old app).gallery.places[remembered.place]?.face == remembered.face
  } else {
    @latest == old @latest
  }

  if not size.fits_faces() or has_just_shrunk() { return :too_small_to_drop }
  seen = app.gallery.places[place] else return :empty_place(place)
  if @droppable[place] != seen { return :too_new_to_drop }

  dropped = Dropped { face: seen.face, place }
  (now, is_dropped) = gallery_file.drop(place, seen) catch e {
    // The face may be gone, and then this is the only way back for it.
    if e is :in_doubt(_) { @latest = dropped }
    return :gallery_failed(e)
  }

  app.see_gallery(now)
  if not is_dropped { return :already_dropped }
  @latest = dropped
  :dropped(place)
}

// term_ui may hand on a key before it has heard of a resize that came first.
fn has_just_shrunk() -> Bool {
  Terminal.size(:output) is :ok(columns, rows) and not TerminalSize { columns, rows }.fits_faces()
}

// Brings back the face that was last dropped.
pub fn Drops.take_back(edit self, edit app: App) -> Message {
  // It asks for the face that's remembered, and forgets it just when it's back.
  claim before gallery_file.bring_back(dropped) { old @latest == dropped }
  claim if gallery_file.bring_back returned (_, :added(_)) {
    @latest is none
  } else {
    @latest == old @latest
  }

  claim every gallery_file.bring_back(dropped) returned outcome {
    if outcome.1 is :added(at) { app.gallery.places[at]?.face == dropped.face }
  }

  // This run then knows the gallery as it was stored. A failure changes nothing.
  claim every gallery_file.bring_back(_) returned outcome { app.gallery == outcome.0 }
  claim if gallery_file.bring_back never returned _ { identical(app, old app) }

  // If the gallery can be read and stored, the face is left out only for a twin or lack of room.
  claim every gallery_file.bring_back(dropped) returned _ {
    not app.gallery.places.has(none)
      or any place in app.gallery.places { is_twin(place, dropped.face) }
  }

  // That face is the only one that d may now drop and couldn't before.
  claim every place in 0..place_count {
    @droppable[place] == (old @droppable)[place]
      or (last gallery_file.bring_back returned outcome
        and outcome.1 == :added(place)
        and @droppable[place] == outcome.0.places[place])
  }

  // No litter changes. No star is added, and a face that's still in its place loses none.
  claim app.at == old app.at
  claim differ_only_in_kept_stars(old app.history, app.history)
  claim every i, node in app.history {
    every place in 0..place_count {
      node.nine.kept_stars[place]
        == ((old app).history[i].nine.kept_stars[place]
          and app.gallery.places[place] == (old app).gallery.places[place])
    }
  }

  dropped = @latest else return :no_drop
  (now, keeping) = gallery_file.bring_back(dropped) catch e { return :gallery_failed(e) }
  app.see_gallery(now)
  if keeping is :added(place) {
    @latest = none
    @droppable[place] = now.places[place]
  }

  match keeping {
    :added(place) if place == dropped.place => :brought_back(place)
    :added(place) => :brought_back_elsewhere(place)
    :already_at(place) if now.places[place]?.face == dropped.face => :already_kept(place)
    :already_at(place) => :twin_is_kept(place)
    :full => :no_room_to_return
  }
}
