// Paints a nine or the gallery as three rows of three, spread over all the room there is.
import extra/tui { Frame, Style }
import ./app { Nine }
import ./face { Face, style_count }
import ./gallery { Gallery, place_count }
import ./portrait { Height }

pub const cell_count = 9

// A part of the grid. It shows the litter's slot, or the gallery's place, that has the same number.
pub type Cell = Int where 0 <= it < cell_count

// Each cell needs a column on either side of its portrait for a starred face's bars.
pub const min_columns = 3 * (portrait.columns + 2) + 2
pub const min_rows = 3 * Height.short.rows

// A face's color goes with its hair, which makes families easy to spot. These are midtones, so that
// they show on both dark and light terminals.
const hair_colors: [u8; style_count] = [173, 71, 109, 137, 68, 172, 169, 134, 37, 142, 202, 167]

const rule_style = Style { dim: true }
const star_style = Style { color: :yellow, bold: true }

// The columns or the rows that a cell covers.
data Span { start: Int, size: Int }

// Cuts `total` in three, with `gap` between the parts.
fn third(total: Int, gap: Int, index: Int) -> Span {
  start = index * (total + gap) / 3
  Span { start, size: (index + 1) * (total + gap) / 3 - gap - start }
}

pub fn portrait_height(rows: Int) -> Height {
  if rows >= 3 * Height.tall.rows + 2 { :tall } else { :short }
}

pub fn paint(edit frame: Frame, nine: Nine, blinker: Cell?) {
  faces = nine.litter.faces.map(face => some(face))
  paint_cells(edit frame, faces, nine.stars, blinker)
}

pub fn paint_gallery(
  edit frame: Frame,
  gallery: Gallery,
  stars: [Bool; place_count],
  blinker: Cell?,
) {
  faces = gallery.places.map(place => place?.face)
  paint_cells(edit frame, faces, stars, blinker)
}

fn paint_cells(edit frame: Frame, faces: [Face?], stars: [Bool; cell_count], blinker: Cell?) {
  // The lines between the rows are given up before any of a face is.
  row_gap = if frame.rows >= min_rows + 2 { 1 } else { 0 }
  paint_rules(edit frame, row_gap)
  for cell in 0..cell_count {
    across = third(frame.columns, 1, cell % 3)
    down = third(frame.rows, row_gap, cell / 3)
    is_starred = stars[cell]
    if faces[cell] is some(face) {
      style = Style { color: :numbered(hair_colors[face.style(:hair)]), bold: is_starred }
      lines = portrait.lines(face, portrait_height(frame.rows), is_blinking: blinker == cell)
      paint_centered(edit frame, across, down, lines, style)
    } else {
      paint_centered(edit frame, across, down, ["empty"], rule_style)
    }

    paint_number_and_star(edit frame, across, down, cell, is_starred)
  }
}

fn paint_rules(edit frame: Frame, row_gap: Int) {
  columns = [1, 2].map(index => third(frame.columns, 1, index).start - 1)
  for column in columns {
    for row in 0..frame.rows { frame.put(column, row, "│", rule_style) }
  }

  if row_gap == 0 { return }
  for index in [1, 2] {
    row = third(frame.rows, row_gap, index).start - 1
    frame.put(0, row, "─".repeat(frame.columns), rule_style)
    for column in columns { frame.put(column, row, "┼", rule_style) }
  }
}

fn paint_centered(edit frame: Frame, across: Span, down: Span, lines: [Text], style: Style) {
  left = across.start + (across.size - lines[0].size) / 2
  top = down.start + (down.size - lines.size) / 2
  for row, line in lines { frame.put(left, top + row, line, style) }
}

// A starred face has bars too, so that it stands out without color.
fn paint_number_and_star(
  edit frame: Frame,
  across: Span,
  down: Span,
  cell: Cell,
  is_starred: Bool,
) {
  if not is_starred {
    return frame.put(across.start, down.start, " {cell + 1} ", Style {})
  }

  end = across.start + across.size
  badge = Style { ..star_style, reverse: true }
  frame.put(across.start, down.start, " {cell + 1} ", badge)
  frame.put(end - 3, down.start, " ★ ", badge)
  for row in down.start + 1..down.start + down.size {
    frame.put(across.start, row, "▌", star_style)
    frame.put(end - 1, row, "▐", star_style)
  }
}
