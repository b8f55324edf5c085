// Works out the collapse, tick by tick. It never looks at who owns a domino or who pushed it.
import ./desert { Desert, slowest_fall, ticks_to_fall }
import ./field { Field, Spot }
import ./grid { Cell, Side, Sides }

pub data Push { spot: Spot, toward: Side }

// What happened to a domino when it was first pushed or struck. Pushes come at tick 0. If two waves
// met in it, it jammed, and fell toward no side.
pub data Hit { tick: Int, toward: Sides }

// A domino that's left standing has no entry.
pub type Hits = Map<Spot, Hit>

pub fn Hit.is_jam(self) -> Bool { @toward == Sides {} }

pub fn play(desert: Desert, field: Field, pushes: [Push]) -> Hits {
  spots = field.spots()
  var hits = Hits()
  for spot in spots {
    if hit_by_pushes(field, pushes, spot) is some(hit) { hits[spot] = hit }
  }

  var tick = 0, last_hit_tick = 0
  while tick < last_hit_tick + slowest_fall {
    tick += 1

    // All of a tick's hits are judged on how things stood before it, so their order can't matter.
    var fresh = Hits()
    for spot in spots {
      if hits.has(spot) { continue }
      if hit_by_neighbors(desert, field, hits, spot, tick) is some(hit) { fresh[spot] = hit }
    }

    for spot, hit in fresh {
      hits[spot] = hit
      last_hit_tick = tick
    }
  }

  hits
}

// A pushed domino falls just the way that it's pushed, even if it's a fork.
fn hit_by_pushes(field: Field, pushes: [Push], spot: Spot) -> Hit? {
  pushed =
    Sides.such_that(side => field.has_end(spot, side) and pushes.has(Push { spot, toward: side }))
  match pushed.count() {
    0 => none
    1 => Hit { tick: 0, toward: pushed }
    else => Hit { tick: 0, toward: Sides {} }
  }
}

fn hit_by_neighbors(desert: Desert, field: Field, hits: Hits, spot: Spot, tick: Int) -> Hit? {
  ends = (try field.dominoes.get(spot)).ends
  struck =
    Sides.such_that(side => ends.has(side) and is_reached(desert, hits, spot.cell, side, tick))
  match struck.count() {
    0 => none
    1 => Hit { tick, toward: ends.without(struck) }
    else => Hit { tick, toward: Sides {} }
  }
}

// Returns whether a domino lands in the cell on this tick, from the neighbor on this side.
fn is_reached(desert: Desert, hits: Hits, cell: Cell, side: Side, tick: Int) -> Bool {
  next = cell.next(side) else return false
  landing_tick(desert, hits, Spot { cell: next }, side.opposite()) == tick
    or landing_tick(desert, hits, Spot { cell: next, level: :bridge }, side.opposite()) == tick
}

// Returns when a domino lands in the next cell on this side, or none if it doesn't fall that way.
pub fn landing_tick(desert: Desert, hits: Hits, spot: Spot, side: Side) -> Int? {
  hit = try hits.get(spot)
  if not hit.toward.has(side) { return none }
  next = try spot.cell.next(side)
  hit.tick + ticks_to_fall(desert.height(next) - desert.height(spot.cell))
}
