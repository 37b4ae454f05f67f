// Words the status line so that it fits. Each kind of line has versions, from fullest to briefest.
import ./app { App, Move }

// What the grid shows.
pub type Screen = nine | gallery

// What's waiting for the next key.
pub table Prompt | text: Str {
  save           | "Save which face? Press 1 to 9, or any other key to cancel."
  keep           | "Keep which face? Press 1 to 9, or any other key to cancel."
  drop           | "Drop which face? Press 1 to 9, or any other key to cancel."
  help           | "Press any key to close this page."
}

// The generation, its starred kept faces, the mutation setting and the list of keys.
pub fn keys(app: App, screen: Screen, columns: Int) -> Text {
  fit(columns, match screen {
    :nine => keys_on_nine(app)
    :gallery => keys_in_gallery(app)
  })
}

// The page of help tells of any key that there's no room for.
const last_hints = "? help  q quit"

fn keys_on_nine(app: App) -> List<List<Text>> {
  (here, mutation) = (whereabouts(app, :nine), app.mutation.name)
  moves = moves_to_tell_of(app, :nine)
  hints = hints_for([Move.back] + moves)
  one_hint = keys_for([Move.back] + moves) + " move"
  in_full = "-/+ mutation: {mutation}"
  [
    [here, "1-9 pick", "space breed", in_full, hints, "k keep", "g gallery", "s save", last_hints],
    [here, "1-9 pick", "space breed", in_full, hints, "s save", last_hints],
    [here, "1-9 pick", "space breed", "-/+ {mutation}", hints, "s save", last_hints],
    [here, "1-9 pick", "space breed", "-/+ {mutation}", one_hint, "s save", last_hints],
    [here, "space breed", "-/+ {mutation}", one_hint, "s save", last_hints],
    [here, "space breed", "-/+ {mutation}", one_hint, last_hints],
    [here, "-/+ {mutation}", one_hint, last_hints],
    [here, mutation, keys_for(moves)],
  ]
}

fn keys_in_gallery(app: App) -> List<List<Text>> {
  (here, mutation) = (whereabouts(app, :gallery), app.mutation.name)
  [
    [here, "1-9 pick", "space breed", "-/+ {mutation}", "d drop", "s save", "g back", last_hints],
    [here, "1-9 pick", "space breed", "-/+ {mutation}", "d drop", "g back", "? help"],
    [here, "space breed", "-/+ {mutation}", "d drop", "g back", "? help"],
    [here, "-/+ {mutation}", "g back", "? help"],
    [here, mutation],
  ]
}

// A message instead of most of the keys.
pub fn notice(app: App, screen: Screen, message: Str, columns: Int) -> Text {
  (here, mutation) = (whereabouts(app, screen), app.mutation.name)
  moves = moves_to_tell_of(app, screen)
  fit(columns, [
    [here, message, "-/+ {mutation}", hints_for(moves)],
    [here, message, mutation, keys_for(moves)],
    [kept_stars(app), message, keys_for(moves)],
  ])
}

// This tells of no move, since those keys only cancel it.
pub fn prompt(app: App, waiting: Prompt, columns: Int) -> Text {
  fit(columns, [[kept_stars(app), waiting.text]])
}

// Says which nine these are, or which the gallery was opened from, and counts their kept parents.
fn whereabouts(app: App, screen: Screen) -> Text {
  generation = "Gen {app.generation_number()}"
  (number, count) = app.birth_order()
  joined([
    if screen is :gallery { "Gallery" } else { "" },
    if count == 1 { generation } else { "{generation} ({number}/{count})" },
    kept_stars(app),
  ])
}

fn kept_stars(app: App) -> Text {
  count = app.current().kept_star_count()
  if count == 0 { "" } else { "+{count} kept" }
}

// Those of f, [ and ] that would go somewhere.
fn moves_to_tell_of(app: App, screen: Screen) -> List<Move> {
  if screen is :gallery { return [] }
  [Move.forward, Move.older, Move.newer].filter(move => app.destination(move) is not none)
}

table key_for(move: Move) -> Str {
  :back    => "b"
  :forward => "f"
  :older   => "["
  :newer   => "]"
}

fn keys_for(moves: [Move]) -> Text { moves.map(move => key_for(move)).join(" ") }

fn hints_for(moves: [Move]) -> Text { moves.map(move => "{key_for(move)} {move.name}").join("  ") }

fn joined(parts: [Text]) -> Text { parts.filter(part => not part.is_empty()).join("  ") }

// Returns the first version that fits. If none does, the last loses whole words from its end.
fn fit(columns: Int, versions: [List<Text>]) -> Text {
  var line = ""
  for parts in versions {
    line = " " + joined(parts)
    if line.size <= columns { return line }
  }

  (whole_words, _) = line.first_bytes(columns + 1).cut_last(' ')
  whole_words
}
