// Reads a screen as a player does, by its rules and numbers. It knows none of grid's arithmetic.
import ./face { Face }
import ./portrait { Height }

// A screen is the grid of faces, and then the status line.
pub fn grid_of(screen: Str) -> Text { screen.cut_last('\n').0 }

pub fn status_of(screen: Str) -> Text { screen.cut_last('\n').1 else panic("there's only one row") }

// What's between the rules, from one number down to the next. `picture` is all that's there apart
// from the number, the star and the bars.
pub data ShownCell { number: Int, is_starred: Bool, has_bars: Bool, picture: List<Text> }

// Returns the cells in reading order.
pub fn cells_of(grid: Str) -> List<ShownCell> {
  var bands = List<List<List<Text>>>()
  for line in grid.lines() {
    if line.contains("┼") { continue }
    parts = line.split_text("│").map(part => Text(part))
    if line.bytes.any(byte => byte.is_digit()) { bands.push([]) }
    edit band = bands.last() else panic("the grid doesn't start with a number: {line}")
    band.push(parts)
  }

  bands.flat_map(band => List.filled_by(3, column => read_cell(band.map(parts => parts[column]))))
}

fn read_cell(lines: [Text]) -> ShownCell {
  number = lines[0].first_bytes(3).trim().to_int() else panic("a cell has no number: {lines[0]}")
  ornaments: List<Text> = ["{number}", "★", "▌", "▐"]
  ShownCell {
    number,
    is_starred: lines[0].contains("★"),
    has_bars: lines[1..].all(line => line.starts_with("▌") and line.ends_with("▐")),
    picture: cropped(lines.map(line => blanked(line, ornaments))),
  }
}

fn blanked(line: Str, ornaments: [Text]) -> Text {
  var rest = Text(line)
  for ornament in ornaments { rest = rest.replace(ornament, " ") }
  rest
}

// Cuts away the blank space on all four sides of a picture.
pub fn cropped(picture: [Text]) -> List<Text> {
  top = picture.find_where(line => not line.is_blank()) else return []
  bottom = picture.find_last_where(line => not line.is_blank()) else return []
  drawn = picture.filter(line => not line.is_blank())
  margin = drawn.map(line => line.size - line.trim_start().size).min() else 0
  picture[top..bottom + 1].map(
    line => Text(if line.is_blank() { "" } else { line[margin..].trim_end() })
  )
}

pub fn pictures_on(screen: Str) -> List<List<Text>> {
  cells_of(grid_of(screen)).map(cell => cell.picture)
}

pub fn pictures_of(faces: [Face], height: Height = :short) -> List<List<Text>> {
  faces.map(face => cropped(portrait.lines(face, height)))
}

// What a gallery should show. Any places after those that are given are empty.
pub fn pictures_in_gallery(faces: [Face?], height: Height = :short) -> List<List<Text>> {
  List.filled_by(9, place => match faces.get(place) {
    some(some(face)) => cropped(portrait.lines(face, height))
    else => ["empty"]
  })
}

pub fn starred_numbers(screen: Str) -> List<Int> { starred_in_grid(grid_of(screen)) }

pub fn starred_in_grid(grid: Str) -> List<Int> {
  cells_of(grid).filter(cell => cell.is_starred).map(cell => cell.number)
}
