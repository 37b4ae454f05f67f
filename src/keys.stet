// Which command each key gives.
import extra/term_ui as ui
import extra/tui { Event, Key, Mods }
import ./album
import ./app { keeps_litters }
import ./commands
import ./gallery_file
import ./grid { Cell, cell_count }
import ./layout { TerminalSize }
import ./message { Message }
import ./portrait
import ./state { State }
import ./status { Prompt }

// Returns false to pass the event on to term_ui, which handles Ctrl-C and Ctrl-Z.
pub fn handle_event(edit state: State, event: Event, size: TerminalSize) -> Bool {
  match event {
    // Some terminals send Backspace as Ctrl-H, and tmux sends the keypad's Enter as a line feed,
    // which is Ctrl-J.
    :key(:char('h'), :ctrl) => press(edit state, :backspace, :plain, size)
    :key(:char('j'), :ctrl) => press(edit state, :enter, :plain, size)
    :key(key, mods) => press(edit state, key, mods, size)
    else => false
  }
}

fn cell_for(key: Key) -> Cell? {
  claim every cell in 0..cell_count {
    (result == cell) == (key is :char(digit) and Int(digit) == Int('1') + cell)
  }

  :char(char) = key else return none
  Cell.of(Int(try char.to_digit(10)) - 1)
}

// Every key comes here, so these claims cover them all.
fn press(edit state: State, key: Key, mods: Mods, size: TerminalSize) -> Bool {
  // No key ever loses or changes a litter.
  claim keeps_litters(old state.app.history, state.app.history)

  // A prompt lasts for one key, whichever it is, and that key gives no other command.
  claim if old state.prompt is not none {
    state.prompt is none and state.screen == old state.screen and state.app.at == old state.app.at
  }

  // Only a number that keeps or drops a face changes anything there.
  spec answered = if mods is :plain and cell_for(key) is not none { old state.prompt } else { none }
  claim if old state.prompt is not none and answered is none | some(:save | :help) {
    identical(state.app, old state.app)
  }

  // A plain number at a prompt does what that asked, once. No other key ever saves, keeps or drops.
  spec is_on_a_face = cell_for(key) is some(cell) and (old state).face_at(cell) is not none
  claim album.save.calls.size == Int(answered == :save and is_on_a_face)
  claim gallery_file.keep.calls.size == Int(answered == :keep)
  claim gallery_file.drop.calls.size <= Int(answered == :drop and size.fits_faces())

  // Only a plain u in the gallery brings a face back. Among the nine, it does nothing.
  spec is_u = key == :char('u') and mods is :plain and old state.prompt is none
  spec takes_back = is_u and old state.screen is :gallery and old state.drops.latest is not none
  claim gallery_file.bring_back.calls.size == Int(takes_back)
  claim if is_u and not takes_back { identical(state.app, old state.app) }

  // A drop is remembered through every other key.
  claim if not takes_back and answered != :drop { state.drops.latest == old state.drops.latest }

  // Only opening the gallery or bringing a face back lets d drop anything more.
  claim if old state.screen is :nine and state.screen is :gallery {
    state.drops.droppable == state.app.gallery.places
  } else {
    takes_back or state.drops.droppable == old state.drops.droppable
  }

  prompt = state.prompt.take()
  if mods is not :plain { return false }
  state.notice.clear()
  message = match prompt {
    none => handle_key(edit state, key)
    some(waiting) => answer_prompt(edit state, waiting, key, size)
  }

  if message is some(news) { state.notice.post(news.words()) }
  true
}

fn answer_prompt(edit state: State, prompt: Prompt, key: Key, size: TerminalSize) -> Message? {
  // What's saved, kept or dropped is the very face that's shown under that number.
  claim before album.save(picture) {
    cell_for(key) is some(cell)
      and (old state).face_at(cell) is some(face)
      and picture == portrait.lines(face, size.portrait_height(), is_blinking: false)
  }

  claim before gallery_file.keep(face) {
    cell_for(key) is some(cell) and face == (old state).app.current().litter.faces[cell]
  }

  claim before gallery_file.drop(place, seen) {
    cell_for(key) == place and (old state).app.gallery.places[place] == seen
  }

  cell = try cell_for(key)  // Any other key only cancels the prompt.
  match prompt {
    :save => commands.save(state, cell, size)
    :keep => commands.keep(edit state.app, cell)
    :drop => state.drops.drop(edit state.app, cell, size)
    :help => none
  }
}

fn handle_key(edit state: State, key: Key) -> Message? {
  match key {
    :char(' ') | :enter => return commands.breed(edit state)
    :char('-') | :char('_') | :down => state.app.mutation = state.app.mutation.tamer()
    :char('+') | :char('=') | :up => state.app.mutation = state.app.mutation.wilder()
    :char('s') => state.prompt = :save
    :char('?') => state.prompt = :help
    :char('q') => ui.quit()
    else => return match state.screen {
      :nine => handle_key_on_nine(edit state, key)
      :gallery => handle_key_in_gallery(edit state, key)
    }
  }

  none
}

fn handle_key_on_nine(edit state: State, key: Key) -> Message? {
  match key {
    :char('b') | :left | :backspace => return commands.go(edit state.app, :back)
    :char('f') | :right => return commands.go(edit state.app, :forward)
    :char('[') => return commands.go(edit state.app, :older)
    :char(']') => return commands.go(edit state.app, :newer)
    :char('k') => state.prompt = :keep
    :char('g') => return commands.open_gallery(edit state)
    else => if cell_for(key) is some(cell) { state.app.toggle_star(cell) }
  }

  none
}

fn handle_key_in_gallery(edit state: State, key: Key) -> Message? {
  match key {
    :char('g') | :char('b') | :left | :backspace => state.screen = :nine
    :char('d') => state.prompt = :drop
    :char('u') => return state.drops.take_back(edit state.app)
    else => if cell_for(key) is some(place) {
      return commands.star_kept_face(edit state.app, place)
    }
  }

  none
}
