// Words the status line so that it fits. Each kind of line has versions, from fullest to briefest.
import ./app { App, Move }

// What the grid shows.
pub type Screen = nine | gallery

// What's waiting for the next key.
pub table Prompt | text: Str {
  save           | "Save which face? Press 1 to 9, or any other key to cancel."
  keep           | "Keep which face? Press 1 to 9, or any other key to cancel."
  drop           | "Drop which face? Press 1 to 9, or any other key to cancel."
}

// The generation, the mutation setting and the list of keys.
pub fn keys(app: App, screen: Screen, columns: Int) -> Text {
  (here, mutation) = (place(app, screen), app.mutation.name)
  if screen is :gallery {
    return fit(columns, [
      [here, "-/+ {mutation}", "d drop", "s save", "g back", "q quit"],
      [here, mutation, "g back"],
    ])
  }

  moves = moves_to_tell_of(app, screen)
  hints = hints_for([Move.back] + moves)
  one_hint = keys_for([Move.back] + moves) + " move"
  fit(columns, [
    [here, "1-9 pick", "space breed", "-/+ mutation: {mutation}", hints, "s save", "q quit"],
    [here, "1-9 pick", "space breed", "-/+ {mutation}", hints, "s save", "q quit"],
    [here, "1-9 pick", "space breed", "-/+ {mutation}", one_hint, "s save", "q quit"],
    [here, "space breed", "-/+ {mutation}", one_hint, "s save", "q quit"],
    [here, "-/+ {mutation}", one_hint, "q quit"],
    [here, mutation, keys_for(moves)],
  ])
}

// A message in place of most of the keys.
pub fn notice(app: App, screen: Screen, message: Str, columns: Int) -> Text {
  (here, mutation) = (place(app, screen), app.mutation.name)
  moves = moves_to_tell_of(app, screen)
  fit(columns, [
    [here, message, "-/+ {mutation}", hints_for(moves)],
    [here, message, mutation, keys_for(moves)],
    [message, keys_for(moves)],
  ])
}

// This tells of no move, since those keys only cancel it.
pub fn prompt(waiting: Prompt, columns: Int) -> Text { fit(columns, [[waiting.text]]) }

// The gallery names the nine that it was opened from.
fn place(app: App, screen: Screen) -> Text {
  generation = (if screen is :gallery { "Gallery  " } else { "" }) + "Gen {app.generation_number()}"
  (number, count) = app.birth_order()
  if count == 1 { generation } else { "{generation} ({number}/{count})" }
}

// Those of f, [ and ] that would go somewhere.
fn moves_to_tell_of(app: App, screen: Screen) -> List<Move> {
  if screen is :gallery { return [] }
  [Move.forward, Move.older, Move.newer].filter(move => app.destination(move) is not none)
}

table key_for(move: Move) -> Str {
  :back    => "b"
  :forward => "f"
  :older   => "["
  :newer   => "]"
}

fn keys_for(moves: [Move]) -> Text { moves.map(move => key_for(move)).join(" ") }

fn hints_for(moves: [Move]) -> Text { moves.map(move => "{key_for(move)} {move.name}").join("  ") }

// Returns the first version that fits. If none does, the last loses whole words from its end.
fn fit(columns: Int, versions: [List<Text>]) -> Text {
  var line = ""
  for parts in versions {
    line = " " + parts.filter(part => not part.is_empty()).join("  ")
    if line.size <= columns { return line }
  }

  (whole_words, _) = line.first_bytes(columns + 1).cut_last(' ')
  whole_words
}
