// How the terminal is shared between the grid and the status line below it.
import ./grid
import ./portrait { Height }

const status_rows = 1

pub data TerminalSize { columns: Size, rows: Size }

pub const smallest = TerminalSize { columns: grid.min_columns, rows: grid.min_rows + status_rows }

pub fn TerminalSize.fits_faces(self) -> Bool {
  @columns >= smallest.columns and @rows >= smallest.rows
}

pub fn TerminalSize.portrait_height(self) -> Height { grid.portrait_height(@rows - status_rows) }
