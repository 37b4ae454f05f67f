import random
import ./face { Face }
import ./litter
import ./screens { cells_of, pictures_of }

fn painted(size: (Int, Int), nine: Nine) -> Text {
  var frame = Frame.new(size)
  paint(edit frame, nine, none)
  frame.text()
}

fn check_grid(size: (Int, Int), nine: Nine) {
  cells = cells_of(painted(size, nine))
  expect cells.map(cell => cell.number) == [1, 2, 3, 4, 5, 6, 7, 8, 9]
  expect cells.map(cell => cell.picture)
    == pictures_of(nine.litter.faces, if size.1 >= 32 { :tall } else { :short })
  for slot, cell in cells {
    expect cell.is_starred == nine.stars[slot] and cell.has_bars == cell.is_starred
  }
}

type Columns = Int where 77 <= it <= 240
type Rows = Int where 21 <= it <= 80

test "each number has its own face and star under it, and nothing else" (
  columns: Columns,
  rows: Rows,
  stars: [Bool; 9],
  seed: u64,
) {
  var rng = random.new(seed)
  check_grid((columns, rows), Nine { litter: litter.strangers(edit rng), stars })
}

test "no rule, number, star or bar covers the widest faces, on the tightest grids" {
  // A heart-shaped head is widest at the crown, by the number, and these ears reach the bars.
  widest = Face { styles: [3, 10, 11, 11, 11, 11, 11, 11], width: 2, eye_spacing: 2 }
  var rng = random.new(1)
  nine = Nine { litter: litter.breed([widest], :tame, edit rng), stars: [each(false, true); 9] }

  check_grid((each(77..81), each(21..37)), nine)
}

// The color of each cell's face, from the line through its eyes on the smallest grid.
fn face_colors(nine: Nine) -> List<tui.Color> {
  var frame = Frame.new((77, 21))
  paint(edit frame, nine, none)
  rows = frame.runs()
  eye_rows: List<Int> = [2, 9, 16]
  eye_rows.flat_map(
    row => rows[row]
      .filter(run => run.text.bytes.any(byte => 32 < byte < 127))
      .map(run => run.style.color)
  )
}

test "two faces have the same color just if they have the same hair" (parent: Face, seed: u64) {
  var rng = random.new(seed)
  nine = Nine { litter: litter.breed([parent], :feral, edit rng) }
  colors = face_colors(nine)
  for i, a in nine.litter.faces {
    for j, b in nine.litter.faces {
      expect (colors[i] == colors[j]) == (a.style(:hair) == b.style(:hair))
    }
  }
}
