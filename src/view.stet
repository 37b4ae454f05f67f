// What the screen shows, and what each key does.
import unix { Terminal }
import extra/term_ui as ui
import extra/tui { Key, Mods, Style }
import ./album
import ./app { App, Move, differ_only_in_kept_stars, keeps_litters }
import ./face { Face }
import ./gallery { Dropped, Keeper, is_twin }
import ./gallery_file
import ./grid
import ./help
import ./layout { TerminalSize, smallest }
import ./litter { Slot, litter_size }
import ./message { Message }
import ./notice { Notice }
import ./portrait
import ./status { Prompt, Screen }

const blink_time = 150ms
const time_between_blinks = 700ms

pub data State {
  app: App,
  screen: Screen = :nine,
  notice: Notice = Notice.blank(),
  blinker: Slot? = none,
  prompt: Prompt? = none,
  last_drop: Dropped? = none,  // what u would bring back

  // The gallery as it was last opened, and what u has brought back since. The screen may have newer
  // faces, which nobody need have seen, so d only drops these.
  droppable: [Keeper?; litter_size] = [none; litter_size],
}

// This runs again after every key or timer, so change the state only inside a handler.
pub fn show(edit state: State) {
  ui.with_size((columns, rows) => {
    size = TerminalSize { columns, rows }
    if state.prompt == :help {
      ui.canvas((edit frame) => help.paint(edit frame))
    } else if not size.fits_faces() {
      ui.text("Nine faces need a terminal of at least {smallest.columns} by {smallest.rows}.")
      ui.spacer()
    } else {
      nine = state.app.current()
      ui.canvas((edit frame) => match state.screen {
        :nine => grid.paint(edit frame, nine, state.blinker)
        :gallery =>
          grid.paint_gallery(edit frame, state.app.gallery, nine.kept_stars, state.blinker)
      })
    }

    status_line(edit state, columns)
    ui.intercept_keys(event => match event {
      // Some terminals send Backspace as Ctrl-H, and tmux sends the keypad's Enter as a line feed,
      // which is Ctrl-J.
      :key(:char('h'), :ctrl) => press(edit state, :backspace, :plain, size)
      :key(:char('j'), :ctrl) => press(edit state, :enter, :plain, size)
      :key(key, mods) => press(edit state, key, mods, size)
      else => false
    })
  })

  blink(edit state)
}

// term_ui may hand on a key before it has heard of a resize that came first.
fn has_just_shrunk() -> Bool {
  Terminal.size(:output) is :ok(columns, rows) and not TerminalSize { columns, rows }.fits_faces()
}

// Faces blink one at a time, since two that differ only in their pupils would look alike with their
// eyes shut. The app's generator isn't used, so that a seed's faces don't depend on timing.
fn blink(edit state: State) {
  if state.blinker is none {
    if ui.after("eyes open", time_between_blinks) { state.blinker = Random.below(litter_size) }
  } else if ui.after("eyes shut", blink_time) {
    state.blinker = none
  }
}

fn status_line(edit state: State, columns: Int) {
  if state.prompt is some(prompt) { return bar(status.prompt(state.app, prompt, columns)) }
  if state.notice.text.is_empty() { return bar(status.keys(state.app, state.screen, columns)) }
  bar(status.notice(state.app, state.screen, state.notice.text, columns))
  state.notice.run_timer()
}

fn bar(text: Str) { ui.label(text, style: Style { reverse: true }) }

fn slot_for(key: Key) -> Slot? {
  claim every slot in 0..litter_size {
    (result == slot) == (key is :char(digit) and Int(digit) == Int('1') + slot)
  }

  :char(char) = key else return none
  Slot.of(Int(try char.to_digit(10)) - 1)
}

// The face under that number on the screen, or none at an empty place in the gallery.
fn face_at(state: State, slot: Slot) -> Face? {
  claim if state.screen is :nine { result == state.app.current().litter.faces[slot] }
  claim if state.screen is :gallery { result == state.app.gallery.places[slot]?.face }

  match state.screen {
    :nine => state.app.current().litter.faces[slot]
    :gallery => state.app.gallery.places[slot]?.face
  }
}

// Every key comes here. Returns false to pass it on to term_ui, which handles Ctrl-C and Ctrl-Z.
fn press(edit state: State, key: Key, mods: Mods, size: TerminalSize) -> Bool {
  // No key ever loses or changes a litter.
  claim keeps_litters(old state.app.history, state.app.history)

  // A prompt lasts for one key, whichever it is, and that key gives no other command.
  claim if old state.prompt is not none {
    state.prompt is none and state.screen == old state.screen and state.app.at == old state.app.at
  }

  // Only a number that keeps or drops a face changes anything there.
  spec answered = if mods is :plain and slot_for(key) is not none { old state.prompt } else { none }
  claim if old state.prompt is not none and answered is none | some(:save | :help) {
    identical(state.app, old state.app)
  }

  // A plain number at a prompt does what that asked, once. No other key ever saves, keeps or drops.
  spec is_on_a_face = slot_for(key) is some(slot) and face_at(old state, slot) is not none
  claim album.save.calls.size == Int(answered == :save and is_on_a_face)
  claim gallery_file.keep.calls.size == Int(answered == :keep)
  claim gallery_file.drop.calls.size <= Int(answered == :drop and size.fits_faces())

  // Only a plain u in the gallery brings a face back. Among the nine, it does nothing.
  spec is_u = key == :char('u') and mods is :plain and old state.prompt is none
  spec takes_back = is_u and old state.screen is :gallery and old state.last_drop is not none
  claim gallery_file.bring_back.calls.size == Int(takes_back)
  claim if is_u and not takes_back { identical(state.app, old state.app) }

  // A drop is remembered through every other key.
  claim if not takes_back and answered != :drop { state.last_drop == old state.last_drop }

  // Only opening the gallery or bringing a face back lets d drop anything more.
  claim if old state.screen is :nine and state.screen is :gallery {
    state.droppable == state.app.gallery.places
  } else {
    takes_back or state.droppable == old state.droppable
  }

  prompt = state.prompt.take()
  if mods is not :plain { return false }
  state.notice.clear()
  message = match prompt {
    none => handle_key(edit state, key)
    some(waiting) => answer_prompt(edit state, waiting, key, size)
  }

  if message is some(news) { state.notice.post(news.words()) }
  true
}

fn answer_prompt(edit state: State, prompt: Prompt, key: Key, size: TerminalSize) -> Message? {
  // What's saved, kept or dropped is the very face that's shown under that number.
  claim before album.save(picture) {
    slot_for(key) is some(slot)
      and face_at(old state, slot) is some(face)
      and picture == portrait.lines(face, size.portrait_height(), is_blinking: false)
  }

  claim before gallery_file.keep(face) {
    slot_for(key) is some(slot) and face == (old state).app.current().litter.faces[slot]
  }

  claim before gallery_file.drop(place, seen) {
    slot_for(key) == place and (old state).app.gallery.places[place] == seen
  }

  slot = try slot_for(key)  // Any other key only cancels the prompt.
  match prompt {
    :save => save(state, slot, size)
    :keep => keep(edit state.app, slot)
    :drop => drop(edit state, slot, size)
    :help => none
  }
}

fn handle_key(edit state: State, key: Key) -> Message? {
  match key {
    :char(' ') | :enter => return breed(edit state)
    :char('-') | :char('_') | :down => state.app.mutation = state.app.mutation.tamer()
    :char('+') | :char('=') | :up => state.app.mutation = state.app.mutation.wilder()
    :char('s') => state.prompt = :save
    :char('?') => state.prompt = :help
    :char('q') => ui.quit()
    else => return match state.screen {
      :nine => handle_key_on_nine(edit state, key)
      :gallery => handle_key_in_gallery(edit state, key)
    }
  }

  none
}

fn handle_key_on_nine(edit state: State, key: Key) -> Message? {
  match key {
    :char('b') | :left | :backspace => return go(edit state.app, :back)
    :char('f') | :right => return go(edit state.app, :forward)
    :char('[') => return go(edit state.app, :older)
    :char(']') => return go(edit state.app, :newer)
    :char('k') => state.prompt = :keep
    :char('g') => return open_gallery(edit state)
    else => if slot_for(key) is some(slot) { state.app.toggle_favorite(slot) }
  }

  none
}

fn handle_key_in_gallery(edit state: State, key: Key) -> Message? {
  match key {
    :char('g') | :char('b') | :left | :backspace => state.screen = :nine
    :char('d') => state.prompt = :drop
    :char('u') => return take_back_drop(edit state)
    else => if slot_for(key) is some(place) { return star_kept_face(edit state.app, place) }
  }

  none
}

fn go(edit app: App, move: Move) -> Message? {
  if app.go(move) { none } else { :nowhere_to_go(move) }
}

fn star_kept_face(edit app: App, place: Slot) -> Message? {
  if app.toggle_kept(place) { none } else { :empty_place(place) }
}

fn breed(edit state: State) -> Message? {
  // The parents are those that were starred on the screen, whatever other runs have done since.
  claim before App.breed(app) {
    app.current() == (old state).app.current() and every place in 0..litter_size {
      app.starred_keeper(place) == (old state).app.starred_keeper(place)
    }
  }

  claim never uses files except [files.read]

  // Another run may have dropped a starred face. A gallery that can't be read doesn't stop
  // breeding, since this run still has the faces.
  stars = state.app.current().kept_stars
  if stars.has(true) {
    state.app.see_gallery(gallery_file.load() catch _ { state.app.gallery })
  }

  if state.app.current().kept_stars != stars { return :starred_face_gone }
  if not state.app.breed() {
    count = state.app.parents().size
    return if count == 0 { :no_parent } else { :too_many_parents(count) }
  }

  state.screen = :nine
  none
}

fn open_gallery(edit state: State) -> Message? {
  // Merely looking writes nothing.
  claim never uses files except [files.read]

  now = gallery_file.load() catch e { return :gallery_failed(e) }
  state.app.see_gallery(now)
  state.droppable = now.places
  state.screen = :gallery
  none
}

// The face is saved at the height that it has on the screen, and with its eyes open.
fn save(state: State, slot: Slot, size: TerminalSize) -> Message {
  claim album.save.calls.size == Int(face_at(state, slot) is not none)

  face = face_at(state, slot) else return :empty_place(slot)
  name = album.save(portrait.lines(face, size.portrait_height())) catch e { return :not_saved(e) }
  :saved(slot, name)
}

fn keep(edit app: App, slot: Slot) -> Message {
  face = app.current().litter.faces[slot]
  (now, keeping) = gallery_file.keep(face) catch e { return :gallery_failed(e) }
  app.see_gallery(now)
  match keeping {
    :added(place) => :kept(slot, place)
    :already_at(place) => :already_kept(place)
    :full => :no_room_to_keep
  }
}

fn drop(edit state: State, place: Slot, size: TerminalSize) -> Message {
  // It never asks while no face is shown, or for one that came after the gallery was opened.
  claim before gallery_file.drop(at, seen) {
    size.fits_faces() and (old state).droppable[at] == seen
  }

  // The face that's remembered is the very one that was dropped, or may have been.
  claim if gallery_file.drop returned (_, true) or gallery_file.drop failed :in_doubt(_) {
    state.last_drop is some(remembered)
      and remembered.place == place
      and (old state).app.gallery.places[remembered.place]?.face == remembered.face
  } else {
    state.last_drop == old state.last_drop
  }

  if not size.fits_faces() or has_just_shrunk() { return :too_small_to_drop }
  seen = state.app.gallery.places[place] else return :empty_place(place)
  if state.droppable[place] != seen { return :too_new_to_drop }

  dropped = Dropped { face: seen.face, place }
  (now, is_dropped) = gallery_file.drop(place, seen) catch e {
    // The face may be gone, and then this is the only way back for it.
    if e is :in_doubt(_) { state.last_drop = dropped }
    return :gallery_failed(e)
  }

  state.app.see_gallery(now)
  if not is_dropped { return :already_dropped }
  state.last_drop = dropped
  :dropped(place)
}

fn take_back_drop(edit state: State) -> Message {
  // It asks for the face that's remembered, and forgets it just when it's back.
  claim before gallery_file.bring_back(dropped) { (old state).last_drop == dropped }
  claim if gallery_file.bring_back returned (_, :added(_)) {
    state.last_drop is none
  } else {
    state.last_drop == old state.last_drop
  }

  claim every gallery_file.bring_back(dropped) returned outcome {
    if outcome.1 is :added(at) { state.app.gallery.places[at]?.face == dropped.face }
  }

  // This run then knows the gallery as it was stored. A failure changes nothing.
  claim every gallery_file.bring_back(_) returned outcome { state.app.gallery == outcome.0 }
  claim if gallery_file.bring_back never returned _ { identical(state.app, old state.app) }

  // If the gallery can be read and stored, the face is left out only for a twin or lack of room.
  claim every gallery_file.bring_back(dropped) returned _ {
    not state.app.gallery.places.has(none)
      or any place in state.app.gallery.places { is_twin(place, dropped.face) }
  }

  // That face is the only one that d may now drop and couldn't before.
  claim every place in 0..litter_size {
    state.droppable[place] == (old state).droppable[place]
      or (last gallery_file.bring_back returned outcome
        and outcome.1 == :added(place)
        and state.droppable[place] == outcome.0.places[place])
  }

  // No litter changes. No star is added, and a face that's still in its place loses none.
  claim state.app.at == old state.app.at
  claim differ_only_in_kept_stars(old state.app.history, state.app.history)
  claim every i, node in state.app.history {
    every place in 0..litter_size {
      node.generation.kept_stars[place]
        == ((old state).app.history[i].generation.kept_stars[place]
          and state.app.gallery.places[place] == (old state).app.gallery.places[place])
    }
  }

  dropped = state.last_drop else return :no_drop
  (now, keeping) = gallery_file.bring_back(dropped) catch e { return :gallery_failed(e) }
  state.app.see_gallery(now)
  if keeping is :added(place) {
    state.last_drop = none
    state.droppable[place] = now.places[place]
  }

  match keeping {
    :added(place) if place == dropped.place => :brought_back(place)
    :added(place) => :brought_back_elsewhere(place)
    :already_at(place) if now.places[place]?.face == dropped.face => :already_kept(place)
    :already_at(place) => :twin_is_kept(place)
    :full => :no_room_to_return
  }
}
