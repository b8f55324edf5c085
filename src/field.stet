// The field of standing dominoes, and where a piece may be added to it.
import ./desert { Desert }
import ./grid { Cell, Side, Sides }

pub table Color | letter: Str {
  red           | "R"
  blue          | "B"
  green         | "G"
  yellow        | "Y"
}

// A cell holds one domino on the sand, and at a crossing, a second on a bridge over it.
pub type Level = sand | bridge
pub data Spot { cell: Cell, level: Level = :sand }

// A domino can be struck at any of its ends, and falls toward the others. A plain one has two, a
// fork has three, and the hub, which is nobody's, has four.
pub data Domino { owner: Color?, ends: Sides }

// What a player may stand.
pub type Piece = domino(Sides) | fork(Sides) | crossing

pub table Misfit  | message: Str {
  wrong_end_count | "a domino has two ends, and a fork has three"
  on_oasis        | "nothing can stand in an oasis"
  occupied        | "that cell is taken"
  fork_drops_end  | "a fork over a domino has to keep both of its ends"
  nothing_to_span | "a crossing goes over a straight domino"
  not_joined      | "one of its ends has to meet an end of a neighbor"
}

pub type Field { pub readonly dominoes: Map<Spot, Domino> }
  // A crossing's two dominoes never share a side, so a push or a blow there means just one of them.
  claim every spot, bridge in @dominoes {
    if spot.level is :bridge {
      @dominoes.get(Spot { cell: spot.cell }) is some(below)
        and every side: Side { bridge.ends.has(side) != below.ends.has(side) }
    }
  }

const west_east: Sides = Sides { west: true, east: true }
const north_south: Sides = Sides { north: true, south: true }

// Returns a field with just the hub.
pub fn Field.new() -> Field {
  hub = Domino { owner: none, ends: Sides { north: true, east: true, south: true, west: true } }
  Field { dominoes: Map.of_pairs([(Spot { cell: grid.middle }, hub)]) }
}

// Returns the spots that hold dominoes, in reading order, and not in the order they were stood.
pub fn Field.spots(self) -> List<Spot> {
  @dominoes.keys().sorted_by(spot => (spot.cell.row, spot.cell.column, Int(spot.level)))
}

pub fn Field.has_end(self, spot: Spot, side: Side) -> Bool {
  @dominoes.get(spot) is some(domino) and domino.ends.has(side)
}

// Finds the domino in a cell that has an end on this side. A crossing's two never share a side.
pub fn Field.spot_with_end(self, cell: Cell, side: Side) -> Spot? {
  claim if result is some(spot) { spot.cell == cell and @has_end(spot, side) }
  claim every level: Level {
    if @has_end(Spot { cell, level }, side) { result == Spot { cell, level } }
  }

  if @has_end(Spot { cell }, side) { return Spot { cell } }
  bridge = Spot { cell, level: :bridge }
  if @has_end(bridge, side) { bridge } else { none }
}

pub fn Field.stand(edit self, desert: Desert, color: Color, cell: Cell, piece: Piece) fails Misfit {
  // A piece is refused only if it doesn't fit, and then it changes nothing.
  claim succeeds == fits(old self, desert, cell, piece)
  claim if fails { identical(self, old self) }
  claim if succeeds { is_stood(old self, self, color, cell, piece) }
  claim keeps_dominoes(old self, self)

  // A new domino is the player's own, is in the cell that was named, and touches the field.
  claim every spot, domino in @dominoes {
    (old @dominoes).has(spot)
      or (domino.owner == color
        and spot.cell == cell
        and not desert.oases.has(cell)
        and touches(old self, cell, domino.ends))
  }

  if desert.oases.has(cell) { fail Misfit.on_oasis }
  if @dominoes.has(Spot { cell, level: :bridge }) { fail Misfit.occupied }

  sand = Spot { cell }
  match piece {
    :domino(ends) => {
      if ends.count() != 2 { fail Misfit.wrong_end_count }
      @join(sand, color, ends)
    }
    :fork(ends) => {
      if ends.count() != 3 { fail Misfit.wrong_end_count }

      // A standing domino can become a fork, so that nobody can close off the whole field.
      edit domino = @dominoes.get(sand) else return @join(sand, color, ends)
      if domino.ends.count() != 2 { fail Misfit.occupied }
      if not ends.has_all(domino.ends) { fail Misfit.fork_drops_end }
      domino.ends = ends
    }
    :crossing => {
      ends = ends_across(@dominoes.get(sand)) else fail Misfit.nothing_to_span
      @join(Spot { cell, level: :bridge }, color, ends)
    }
  }
}

// Returns none unless there's a straight domino to cross.
fn ends_across(below: Domino?) -> Sides? {
  ends = (try below).ends
  if ends == west_east { north_south } else if ends == north_south { west_east } else { none }
}

fn Field.join(edit self, spot: Spot, owner: Color, ends: Sides) fails Misfit {
  proved require if spot.level is :bridge {
    @dominoes.get(Spot { cell: spot.cell }) is some(below) and ends == other_sides(below.ends)
  }

  if @dominoes.has(spot) { fail Misfit.occupied }
  if not Side.all.any(side => ends.has(side) and @is_faced(spot.cell, side)) {
    fail Misfit.not_joined
  }

  @dominoes[spot] = Domino { owner, ends }
}

// Returns whether the neighbor on this side has an end that points at the cell.
fn Field.is_faced(self, cell: Cell, side: Side) -> Bool {
  cell.next(side) is some(next) and @spot_with_end(next, side.opposite()) is not none
}

// No domino is taken away, changes hands or loses an end.
pub spec fn keeps_dominoes(before: Field, after: Field) -> Bool {
  every spot, was in before.dominoes {
    after.dominoes.get(spot) is some(now)
      and now.owner == was.owner
      and every side: Side { not was.ends.has(side) or now.ends.has(side) }
  }
}

// Where rules.txt lets each piece stand.
pub spec fn fits(field: Field, desert: Desert, cell: Cell, piece: Piece) -> Bool {
  if desert.oases.has(cell) or field.dominoes.has(Spot { cell, level: :bridge }) { return false }
  match (piece, field.dominoes.get(Spot { cell })) {
    (:domino(ends), none) => ends.count() == 2 and touches(field, cell, ends)
    (:fork(ends), none) => ends.count() == 3 and touches(field, cell, ends)
    (:fork(ends), some(was)) => ends.count() == 3
      and was.ends.count() == 2
      and every side: Side { not was.ends.has(side) or ends.has(side) }
    (:crossing, some(below)) => below.ends.count() == 2
      and below.ends.north == below.ends.south
      and touches(field, cell, other_sides(below.ends))
    else => false
  }
}

// The piece stands where it was put, with the ends that were asked for, and nothing else changed.
pub spec fn is_stood(before: Field, after: Field, color: Color, cell: Cell, piece: Piece) -> Bool {
  site = Spot { cell, level: if piece is :crossing { :bridge } else { :sand } }
  was = before.dominoes.get(Spot { cell })
  now = after.dominoes.get(site) else return false
  is_as_asked = match piece {
    :domino(ends) | :fork(ends) => now.ends == ends
      and now.owner == if was is some(domino) { domino.owner } else { color }
    :crossing => was is some(below) and now.ends == other_sides(below.ends) and now.owner == color
  }

  is_as_asked and every spot: Spot {
    spot == site or after.dominoes.get(spot) == before.dominoes.get(spot)
  }
}

spec fn other_sides(ends: Sides) -> Sides {
  Sides { north: not ends.north, east: not ends.east, south: not ends.south, west: not ends.west }
}

spec fn touches(field: Field, cell: Cell, ends: Sides) -> Bool {
  any side: Side {
    ends.has(side)
      and cell.next(side) is some(next)
      and (field.has_end(Spot { cell: next }, side.opposite())
        or field.has_end(Spot { cell: next, level: :bridge }, side.opposite()))
  }
}
