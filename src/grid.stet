// The map's cells and their sides.

pub const column_count = 15
pub const row_count = 11

pub table Side | letter: Str | east_step: Int | south_step: Int {
  north        | "N"         | 0              | -1
  east         | "E"         | 1              | 0
  south        | "S"         | 0              | 1
  west         | "W"         | -1             | 0
}

pub table Side.opposite(self) -> Side {
  :north => :south
  :east  => :west
  :south => :north
  :west  => :east
}

pub fn Side.parse(word: Str) -> Side? {
  Side.all.first_where(side => side.letter.equals_no_case_ascii(word))
}

pub type Column = Int where 0 <= it < column_count
pub type Row = Int where 0 <= it < row_count

// Rows run from north to south, and columns from west to east.
pub data Cell { column: Column, row: Row }

pub const middle: Cell = Cell { column: column_count / 2, row: row_count / 2 }

// Returns every cell, in reading order.
pub fn all_cells() -> List<Cell> {
  List.filled_by(column_count * row_count, i => Cell {
    column: i % column_count,
    row: i / column_count,
  })
}

// Returns none at the edge of the map.
pub fn Cell.next(self, side: Side) -> Cell? {
  // The laws of the collapse call this too, so here is what a neighbor is, without Side's table.
  claim every other: Cell {
    (result == other) == match side {
      :north => other.column == @column and other.row == @row - 1
      :east => other.row == @row and other.column == @column + 1
      :south => other.column == @column and other.row == @row + 1
      :west => other.row == @row and other.column == @column - 1
    }
  }

  Cell { column: try Column.of(@column + side.east_step), row: try Row.of(@row + side.south_step) }
}

// An end that points at a neighbor meets the neighbor's opposite side.
claim every cell: Cell, side: Side {
  if cell.next(side) is some(next) { next.next(side.opposite()) == cell }
}

pub fn Cell.steps_to(self, other: Cell) -> Int {
  (@column - other.column).abs() + (@row - other.row).abs()
}

pub fn column_letter(column: Column) -> Char { Char(u8('A' + column)) }

// A cell is named as on a chess board, from A1 in the northwest to O11 in the southeast.
pub fn Cell.name(self) -> Text { "{column_letter(@column)}{@row + 1}" }

pub fn Cell.parse(word: Str) -> Cell? {
  name = word.upper_ascii()
  all_cells().first_where(cell => cell.name() == name)
}

expect middle.name() == "H6"
expect Cell.parse("o11") == Cell { column: 14, row: 10 }
expect Cell.parse(each("", "A", "A0", "A12", "P1", "1A", "é1")) is none
expect middle.next(:north)?.name() == "H5" and middle.next(:east)?.name() == "I6"
expect Cell { column: 14, row: 0 }.next(each(Side.north, Side.east)) is none

test "a step can be taken back" (cell: Cell, side: Side) {
  if cell.next(side) is some(next) { expect next.next(side.opposite()) == cell }
}

// A set of sides.
pub data Sides { north: Bool = false, east: Bool = false, south: Bool = false, west: Bool = false }

pub fn Sides.such_that(is_in: fn(Side) -> Bool) -> Sides {
  Sides { north: is_in(:north), east: is_in(:east), south: is_in(:south), west: is_in(:west) }
}

pub fn Sides.has(self, side: Side) -> Bool {
  match side {
    :north => @north
    :east => @east
    :south => @south
    :west => @west
  }
}

pub fn Sides.has_all(self, other: Sides) -> Bool { other.without(self) == Sides {} }

pub fn Sides.without(self, other: Sides) -> Sides {
  Sides {
    north: @north and not other.north,
    east: @east and not other.east,
    south: @south and not other.south,
    west: @west and not other.west,
  }
}

pub fn Sides.count(self) -> Int { Int(@north) + Int(@east) + Int(@south) + Int(@west) }

pub fn Sides.list(self) -> List<Side> { Side.all.filter(side => @has(side)) }

pub fn Sides.letters(self) -> Text { @list().map(side => side.letter).join("") }

// Reads letters such as "WE", in any order and either case. None may be repeated.
pub fn Sides.parse(word: Str) -> Sides? {
  letters = word.upper_ascii()
  sides = Sides.such_that(side => letters.contains(side.letter))
  if sides.count() == letters.size { sides } else { none }
}

expect Sides.parse("wN") == Sides { north: true, west: true }
expect Sides.parse(each("NN", "NX", "north")) is none

test "sides read back as they're written" (sides: Sides) {
  expect Sides.parse(sides.letters()) == sides
}
