// What the screen shows, and what each key does.
import unix { Terminal }
import extra/term_ui as ui
import extra/tui { Key, Mods, Style }
import ./album
import ./app { App, Move, keeps_litters }
import ./drops { Drops }
import ./face { Face }
import ./gallery_file
import ./grid
import ./help
import ./layout { TerminalSize, smallest }
import ./litter { Slot, litter_size }
import ./message { Message }
import ./notice { Notice }
import ./portrait
import ./status { Prompt, Screen }

const blink_time = 150ms
const time_between_blinks = 700ms

pub data State {
  app: App,
  screen: Screen = :nine,
  notice: Notice = Notice.blank(),
  blinker: Slot? = none,
  prompt: Prompt? = none,
  drops: Drops = Drops.new(),
}

// This runs again after every key or timer, so change the state only inside a handler.
pub fn show(edit state: State) {
  ui.with_size((columns, rows) => {
    size = TerminalSize { columns, rows }
    if state.prompt == :help {
      ui.canvas((edit frame) => help.paint(edit frame))
    } else if not size.fits_faces() {
      ui.text("Nine faces need a terminal of at least {smallest.columns} by {smallest.rows}.")
      ui.spacer()
    } else {
      nine = state.app.current()
      ui.canvas((edit frame) => match state.screen {
        :nine => grid.paint(edit frame, nine, state.blinker)
        :gallery =>
          grid.paint_gallery(edit frame, state.app.gallery, nine.kept_stars, state.blinker)
      })
    }

    status_line(edit state, columns)
    ui.intercept_keys(event => match event {
      // Some terminals send Backspace as Ctrl-H, and tmux sends the keypad's Enter as a line feed,
      // which is Ctrl-J.
      :key(:char('h'), :ctrl) => press(edit state, :backspace, :plain, size)
      :key(:char('j'), :ctrl) => press(edit state, :enter, :plain, size)
      :key(key, mods) => press(edit state, key, mods, size)
      else => false
    })
  })

  blink(edit state)
}

// Faces blink one at a time, since two that differ only in their pupils would look alike with their
// eyes shut. The app's generator isn't used, so that a seed's faces don't depend on timing.
fn blink(edit state: State) {
  if state.blinker is none {
    if ui.after("eyes open", time_between_blinks) { state.blinker = Random.below(litter_size) }
  } else if ui.after("eyes shut", blink_time) {
    state.blinker = none
  }
}

fn status_line(edit state: State, columns: Int) {
  if state.prompt is some(prompt) { return bar(status.prompt(state.app, prompt, columns)) }
  if state.notice.text.is_empty() { return bar(status.keys(state.app, state.screen, columns)) }
  bar(status.notice(state.app, state.screen, state.notice.text, columns))
  state.notice.run_timer()
}

fn bar(text: Str) { ui.label(text, style: Style { reverse: true }) }

fn slot_for(key: Key) -> Slot? {
  claim every slot in 0..litter_size {
    (result == slot) == (key is :char(digit) and Int(digit) == Int('1') + slot)
  }

  :char(char) = key else return none
  Slot.of(Int(try char.to_digit(10)) - 1)
}

// The face under that number on the screen, or none at an empty place in the gallery.
fn face_at(state: State, slot: Slot) -> Face? {
  claim if state.screen is :nine { result == state.app.current().litter.faces[slot] }
  claim if state.screen is :gallery { result == state.app.gallery.places[slot]?.face }

  match state.screen {
    :nine => state.app.current().litter.faces[slot]
    :gallery => state.app.gallery.places[slot]?.face
  }
}

// Every key comes here. Returns false to pass it on to term_ui, which handles Ctrl-C and Ctrl-Z.
fn press(edit state: State, key: Key, mods: Mods, size: TerminalSize) -> Bool {
  // No key ever loses or changes a litter.
  claim keeps_litters(old state.app.history, state.app.history)

  // A prompt lasts for one key, whichever it is, and that key gives no other command.
  claim if old state.prompt is not none {
    state.prompt is none and state.screen == old state.screen and state.app.at == old state.app.at
  }

  // Only a number that keeps or drops a face changes anything there.
  spec answered = if mods is :plain and slot_for(key) is not none { old state.prompt } else { none }
  claim if old state.prompt is not none and answered is none | some(:save | :help) {
    identical(state.app, old state.app)
  }

  // A plain number at a prompt does what that asked, once. No other key ever saves, keeps or drops.
  spec is_on_a_face = slot_for(key) is some(slot) and face_at(old state, slot) is not none
  claim album.save.calls.size == Int(answered == :save and is_on_a_face)
  claim gallery_file.keep.calls.size == Int(answered == :keep)
  claim gallery_file.drop.calls.size <= Int(answered == :drop and size.fits_faces())

  // Only a plain u in the gallery brings a face back. Among the nine, it does nothing.
  spec is_u = key == :char('u') and mods is :plain and old state.prompt is none
  spec takes_back = is_u and old state.screen is :gallery and old state.drops.latest is not none
  claim gallery_file.bring_back.calls.size == Int(takes_back)
  claim if is_u and not takes_back { identical(state.app, old state.app) }

  // A drop is remembered through every other key.
  claim if not takes_back and answered != :drop { state.drops.latest == old state.drops.latest }

  // Only opening the gallery or bringing a face back lets d drop anything more.
  claim if old state.screen is :nine and state.screen is :gallery {
    state.drops.droppable == state.app.gallery.places
  } else {
    takes_back or state.drops.droppable == old state.drops.droppable
  }

  prompt = state.prompt.take()
  if mods is not :plain { return false }
  state.notice.clear()
  message = match prompt {
    none => handle_key(edit state, key)
    some(waiting) => answer_prompt(edit state, waiting, key, size)
  }

  if message is some(news) { state.notice.post(news.words()) }
  true
}

fn answer_prompt(edit state: State, prompt: Prompt, key: Key, size: TerminalSize) -> Message? {
  // What's saved, kept or dropped is the very face that's shown under that number.
  claim before album.save(picture) {
    slot_for(key) is some(slot)
      and face_at(old state, slot) is some(face)
      and picture == portrait.lines(face, size.portrait_height(), is_blinking: false)
  }

  claim before gallery_file.keep(face) {
    slot_for(key) is some(slot) and face == (old state).app.current().litter.faces[slot]
  }

  claim before gallery_file.drop(place, seen) {
    slot_for(key) == place and (old state).app.gallery.places[place] == seen
  }

  slot = try slot_for(key)  // Any other key only cancels the prompt.
  match prompt {
    :save => save(state, slot, size)
    :keep => keep(edit state.app, slot)
    :drop => state.drops.drop(edit state.app, slot, size)
    :help => none
  }
}

fn handle_key(edit state: State, key: Key) -> Message? {
  match key {
    :char(' ') | :enter => return breed(edit state)
    :char('-') | :char('_') | :down => state.app.mutation = state.app.mutation.tamer()
    :char('+') | :char('=') | :up => state.app.mutation = state.app.mutation.wilder()
    :char('s') => state.prompt = :save
    :char('?') => state.prompt = :help
    :char('q') => ui.quit()
    else => return match state.screen {
      :nine => handle_key_on_nine(edit state, key)
      :gallery => handle_key_in_gallery(edit state, key)
    }
  }

  none
}

fn handle_key_on_nine(edit state: State, key: Key) -> Message? {
  match key {
    :char('b') | :left | :backspace => return go(edit state.app, :back)
    :char('f') | :right => return go(edit state.app, :forward)
    :char('[') => return go(edit state.app, :older)
    :char(']') => return go(edit state.app, :newer)
    :char('k') => state.prompt = :keep
    :char('g') => return open_gallery(edit state)
    else => if slot_for(key) is some(slot) { state.app.toggle_favorite(slot) }
  }

  none
}

fn handle_key_in_gallery(edit state: State, key: Key) -> Message? {
  match key {
    :char('g') | :char('b') | :left | :backspace => state.screen = :nine
    :char('d') => state.prompt = :drop
    :char('u') => return state.drops.take_back(edit state.app)
    else => if slot_for(key) is some(place) { return star_kept_face(edit state.app, place) }
  }

  none
}

fn go(edit app: App, move: Move) -> Message? {
  if app.go(move) { none } else { :nowhere_to_go(move) }
}

fn star_kept_face(edit app: App, place: Slot) -> Message? {
  if app.toggle_kept(place) { none } else { :empty_place(place) }
}

fn breed(edit state: State) -> Message? {
  // The parents are those that were starred on the screen, whatever other runs have done since.
  claim before App.breed(app) {
    app.current() == (old state).app.current() and every place in 0..litter_size {
      app.starred_keeper(place) == (old state).app.starred_keeper(place)
    }
  }

  claim never uses files except [files.read]

  // Another run may have dropped a starred face. A gallery that can't be read doesn't stop
  // breeding, since this run still has the faces.
  stars = state.app.current().kept_stars
  if stars.has(true) {
    state.app.see_gallery(gallery_file.load() catch _ { state.app.gallery })
  }

  if state.app.current().kept_stars != stars { return :starred_face_gone }
  if not state.app.breed() {
    count = state.app.parents().size
    return if count == 0 { :no_parent } else { :too_many_parents(count) }
  }

  state.screen = :nine
  none
}

fn open_gallery(edit state: State) -> Message? {
  // Merely looking writes nothing.
  claim never uses files except [files.read]

  now = gallery_file.load() catch e { return :gallery_failed(e) }
  state.app.see_gallery(now)
  state.drops.note_opening(now)
  state.screen = :gallery
  none
}

// The face is saved at the height that it has on the screen, and with its eyes open.
fn save(state: State, slot: Slot, size: TerminalSize) -> Message {
  claim album.save.calls.size == Int(face_at(state, slot) is not none)

  face = face_at(state, slot) else return :empty_place(slot)
  name = album.save(portrait.lines(face, size.portrait_height())) catch e { return :not_saved(e) }
  :saved(slot, name)
}

fn keep(edit app: App, slot: Slot) -> Message {
  face = app.current().litter.faces[slot]
  (now, keeping) = gallery_file.keep(face) catch e { return :gallery_failed(e) }
  app.see_gallery(now)
  match keeping {
    :added(place) => :kept(slot, place)
    :already_at(place) => :already_kept(place)
    :full => :no_room_to_keep
  }
}
