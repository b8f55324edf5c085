// The field of standing dominoes, and where a piece may be added to it.
import ./desert { Desert }
import ./grid { Cell, Side, Sides }

pub table Color | letter: Str {
  red           | "R"
  blue          | "B"
  green         | "G"
  yellow        | "Y"
}

// A cell holds one domino on the sand, and at a crossing, a second on a bridge over it.
pub type Level = sand | bridge
pub data Spot { cell: Cell, level: Level = :sand }

// A domino can be struck at any of its ends, and falls toward the others. A plain one has two, a
// fork has three, and the hub, which is nobody's, has four.
pub data Domino { owner: Color?, ends: Sides }

// What a player may stand.
pub type Piece = domino(Sides) | fork(Sides) | crossing

pub table Misfit  | message: Str {
  wrong_end_count | "a domino has two ends, and a fork has three"
  on_oasis        | "nothing can stand in an oasis"
  occupied        | "that cell is taken"
  fork_drops_end  | "a fork over a domino has to keep both of its ends"
  nothing_to_span | "a crossing goes over a straight domino"
  not_joined      | "one of its ends has to meet an end of a neighbor"
}

pub type Field { pub readonly dominoes: Map<Spot, Domino> }

const west_east: Sides = Sides { west: true, east: true }
const north_south: Sides = Sides { north: true, south: true }

// Returns a field with just the hub.
pub fn Field.new() -> Field {
  hub = Domino { owner: none, ends: Sides { north: true, east: true, south: true, west: true } }
  Field { dominoes: Map.of_pairs([(Spot { cell: grid.middle }, hub)]) }
}

// Returns the spots that hold dominoes, in reading order, and not in the order they were stood.
pub fn Field.spots(self) -> List<Spot> {
  @dominoes.keys().sorted_by(spot => (spot.cell.row, spot.cell.column, Int(spot.level)))
}

pub fn Field.has_end(self, spot: Spot, side: Side) -> Bool {
  @dominoes.get(spot) is some(domino) and domino.ends.has(side)
}

// Finds the domino in a cell that has an end on this side. A crossing's two never share a side.
pub fn Field.spot_with_end(self, cell: Cell, side: Side) -> Spot? {
  claim if result is some(spot) { spot.cell == cell and @has_end(spot, side) }

  if @has_end(Spot { cell }, side) { return Spot { cell } }
  bridge = Spot { cell, level: :bridge }
  if @has_end(bridge, side) { bridge } else { none }
}

pub fn Field.stand(edit self, desert: Desert, color: Color, cell: Cell, piece: Piece) fails Misfit {
  // A piece that's refused changes nothing.
  claim if fails { identical(self, old self) }

  // No domino is taken away, changes hands or loses an end.
  claim every spot, before in old @dominoes {
    @dominoes.get(spot) is some(after)
      and after.owner == before.owner
      and every side: Side { not before.ends.has(side) or after.ends.has(side) }
  }

  // A new domino is the player's own, is in the cell that was named, and touches the field.
  claim every spot, domino in @dominoes {
    (old @dominoes).has(spot)
      or (domino.owner == color
        and spot.cell == cell
        and not desert.oases.has(cell)
        and touches(old self, cell, domino.ends))
  }

  if desert.oases.has(cell) { fail Misfit.on_oasis }
  if @dominoes.has(Spot { cell, level: :bridge }) { fail Misfit.occupied }

  sand = Spot { cell }
  match piece {
    :domino(ends) => {
      if ends.count() != 2 { fail Misfit.wrong_end_count }
      @join(sand, color, ends)
    }
    :fork(ends) => {
      if ends.count() != 3 { fail Misfit.wrong_end_count }

      // A standing domino can become a fork, so that nobody can close off the whole field.
      edit domino = @dominoes.get(sand) else return @join(sand, color, ends)
      if domino.ends.count() != 2 { fail Misfit.occupied }
      if not ends.has_all(domino.ends) { fail Misfit.fork_drops_end }
      domino.ends = ends
    }
    :crossing => {
      ends = ends_across(@dominoes.get(sand)) else fail Misfit.nothing_to_span
      @join(Spot { cell, level: :bridge }, color, ends)
    }
  }
}

// Returns none unless there's a straight domino to cross.
fn ends_across(below: Domino?) -> Sides? {
  ends = (try below).ends
  if ends == west_east { north_south } else if ends == north_south { west_east } else { none }
}

fn Field.join(edit self, spot: Spot, owner: Color, ends: Sides) fails Misfit {
  if @dominoes.has(spot) { fail Misfit.occupied }
  if not Side.all.any(side => ends.has(side) and @is_faced(spot.cell, side)) {
    fail Misfit.not_joined
  }

  @dominoes[spot] = Domino { owner, ends }
}

// Returns whether the neighbor on this side has an end that points at the cell.
fn Field.is_faced(self, cell: Cell, side: Side) -> Bool {
  cell.next(side) is some(next) and @spot_with_end(next, side.opposite()) is not none
}

spec fn touches(field: Field, cell: Cell, ends: Sides) -> Bool {
  any side: Side {
    ends.has(side)
      and cell.next(side) is some(next)
      and (field.has_end(Spot { cell: next }, side.opposite())
        or field.has_end(Spot { cell: next, level: :bridge }, side.opposite()))
  }
}
