// The shape of a cake: where its tiles are, and which way is downhill.
//
// Each row has one more tile than the row above it, and is centered under it. So a tile has up to
// six neighbors, as in a honeycomb: two above, two beside it and two below.
//
//       C A T
//      S O R E
//     L I P E D

// Row 0 is at the top, and column 0 is at the left of its row.
pub data Tile { row: Size, column: Size, letter: u8 }

// Reads a cake's letters from the top row down.
pub fn from_rows(rows: [Str]) -> List<Tile> {
  var cake = List<Tile>()
  for row, letters in rows {
    for column, letter in letters.bytes { cake.push(Tile { row, column, letter }) }
  }

  cake
}

// The tiles of each row, from the top row down.
pub fn to_rows(cake: [Tile]) -> List<List<Tile>> {
  cake.filter(tile => tile.column == 0).map(first => cake.filter(tile => tile.row == first.row))
}

pub fn Tile.capital(self) -> Text { "{Char(@letter)}".upper_ascii() }

// Whether glaze on this tile can run straight into the other one.
pub fn Tile.runs_into(self, other: Tile) -> Bool {
  claim result == (are_neighbors(self, other) and other.row >= @row)

  is_beside = other.row == @row and (other.column == @column + 1 or @column == other.column + 1)
  is_below = other.row == @row + 1 and (other.column == @column or other.column == @column + 1)
  is_beside or is_below
}

// Whether a pour can start on this tile. The glaze that waits on top touches all of the first row.
pub fn Tile.is_fed_by(self, glazed: [Tile]) -> Bool {
  @row == 0 or glazed.any(other => other.runs_into(self))
}

// Neighbors are a whole tile apart in one row, or half a tile apart in rows that touch.
pub spec fn are_neighbors(a: Tile, b: Tile) -> Bool {
  half_tiles_apart = ((2 * a.column - a.row) - (2 * b.column - b.row)).abs()
  rows_apart = (a.row - b.row).abs()
  (rows_apart == 0 and half_tiles_apart == 2) or (rows_apart == 1 and half_tiles_apart == 1)
}
