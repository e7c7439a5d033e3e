// Draws paths in text, scaled to fit and without distortion.
import ./plain { nearest }

const columns = 70
const cell_aspect = 2.0      // A character is about twice as tall as it's wide.
const min_cell_width = 0.25  // In meters.

// A place on the page, in meters.
pub data Spot { right: F64, down: F64 }

pub data Path { spots: List<Spot>, ink: u8 }
pub data Mark { spot: Spot, letter: u8 }

pub const shared_ink: u8 = '='

type Sheet { corner: Spot, cell_width: F64, rows: List<List<u8>> }

fn Sheet.fitted_to(spots: [Spot], max_rows: Int) -> Sheet {
  var low = spots[0], high = spots[0]
  for spot in spots {
    low = Spot { right: min(low.right, spot.right), down: min(low.down, spot.down) }
    high = Spot { right: max(high.right, spot.right), down: max(high.down, spot.down) }
  }

  (wide, tall) = (high.right - low.right, (high.down - low.down) / cell_aspect)
  cell_width = max(min_cell_width, max(wide / F64(columns - 1), tall / F64(max_rows - 1)))
  rows = List.filled(nearest(tall / cell_width) + 1, List.filled(columns, u8(' ')))

  // Centers the drawing from side to side.
  margin = (F64(columns - 1) * cell_width - wide) / 2.0
  Sheet { corner: Spot { right: low.right - margin, down: low.down }, cell_width, rows }
}

// Returns the row and the column.
fn Sheet.cell(self, spot: Spot) -> (Int, Int) {
  row = nearest((spot.down - @corner.down) / cell_aspect / @cell_width)
  (row, nearest((spot.right - @corner.right) / @cell_width))
}

fn Sheet.draw_path(edit self, path: Path) {
  for i in 1..path.spots.size {
    (from_row, from_column) = @cell(path.spots[i - 1])
    (to_row, to_column) = @cell(path.spots[i])
    count = max(1, max((to_row - from_row).abs(), (to_column - from_column).abs()))
    for done in 0..=count {
      share = F64(done) / F64(count)
      row = from_row + nearest(F64(to_row - from_row) * share)
      edit cell = @rows[row][from_column + nearest(F64(to_column - from_column) * share)]
      cell = if cell == ' ' or cell == path.ink { path.ink } else { shared_ink }
    }
  }
}

// A later mark gets its own cell, and an earlier one that wants it takes the nearest that's free.
fn Sheet.draw_marks(edit self, marks: [Mark]) {
  var taken = List<(Int, Int)>()
  for mark in reverse marks {
    (row, wanted) = @cell(mark.spot)
    exact = (mark.spot.right - @corner.right) / @cell_width
    free = List.filled_by(columns, i => i).filter(each => not taken.has((row, each)))
    column = free.min_by(each => ((each - wanted).abs(), (F64(each) - exact).abs()))
      else panic("a row has more cells than there are marks")
    @rows[row][column] = mark.letter
    taken.push((row, column))
  }
}

// Returns the lines of a framed picture.
pub fn draw(caption: Str, paths: [Path], marks: [Mark], max_rows: Int) -> List<Text> {
  spots = paths.flat_map(path => path.spots) + marks.map(mark => mark.spot)
  var sheet = Sheet.fitted_to(spots, max_rows)
  for path in paths { sheet.draw_path(path) }
  sheet.draw_marks(marks)

  across = nearest(sheet.cell_width * F64(columns))
  var lines: List<Text> = ["+-- {caption}, {across} m across ".pad_end(columns + 3, '-') + "+"]
  for row in sheet.rows { lines.push("| {row.utf8_lossy()} |") }
  lines
}

pub fn bottom_edge() -> Text { "+{"-".repeat(columns + 2)}+" }
