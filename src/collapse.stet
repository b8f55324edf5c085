// Works out the collapse, tick by tick. It never looks at who owns a domino or who pushed it.
import ./desert { Desert, slowest_fall, ticks_to_fall }
import ./field { Field, Spot }
import ./grid { Cell, Side, Sides }
import ./laws

pub data Push { spot: Spot, toward: Side }

// What happened to a domino when it was first pushed or struck. Pushes come at tick 0. If two waves
// met in it, it jammed, and fell toward no side.
pub data Hit { tick: Int, toward: Sides }

// A domino that's left standing has no entry.
pub type Hits = Map<Spot, Hit>

pub fn Hit.is_jam(self) -> Bool { @toward == Sides {} }

pub fn play(desert: Desert, field: Field, pushes: [Push]) -> Hits {
  claim laws.has_causes(desert, field, pushes, result)
  claim laws.heeds_pushes(field, pushes, result)
  claim laws.heeds_strikes(desert, field, result)
  claim laws.falls_rightly(desert, field, pushes, result)
  claim terminates

  var hits = push_all(field, pushes), tick = 0, last_hit_tick = 0
  while tick < last_hit_tick + slowest_fall {
    decreases (standing_count(field, hits), last_hit_tick + slowest_fall - tick)
    invariant 0 <= last_hit_tick <= tick
    invariant every _, hit in hits { 0 <= hit.tick <= last_hit_tick }
    invariant laws.has_causes(desert, field, pushes, hits)
    invariant laws.heeds_pushes(field, pushes, hits)
    invariant laws.falls_rightly(desert, field, pushes, hits)
    invariant every spot: Spot, end: Side, when: Int {
      if when <= tick and laws.is_struck(desert, field, hits, spot, end, when) {
        hits.get(spot) is some(hit) and hit.tick <= when
      }
    }

    tick += 1
    spec before = hits
    if advance(desert, field, edit hits, tick) { last_hit_tick = tick }
    proof laws.strikes_stand(desert, field, before, hits, tick)
  }

  hits
}

spec fn standing_count(field: Field, hits: Hits) -> Int {
  field.dominoes.keys().count(spot => not hits.has(spot))
}

fn push_all(field: Field, pushes: [Push]) -> Hits {
  claim every spot: Spot { result.get(spot) == hit_by_pushes(field, pushes, spot) }

  var hits = Hits()
  for spot, _ in field.dominoes {
    if hit_by_pushes(field, pushes, spot) is some(hit) { hits[spot] = hit }
  }

  hits
}

// Plays one tick, and returns whether any domino was hit.
fn advance(desert: Desert, field: Field, edit hits: Hits, tick: Int) -> Bool {
  // A domino is hit at most once.
  claim every spot, hit in old hits { hits.get(spot) == hit }
  claim every spot: Spot {
    (old hits).has(spot) or laws.is_outcome(desert, field, old hits, spot, tick, hits.get(spot))
  }

  claim result or every spot: Spot { hits.get(spot) == (old hits).get(spot) }
  claim if result {
    any spot, _ in field.dominoes { hits.has(spot) and not (old hits).has(spot) }
  }

  // All of a tick's hits are judged on how things stood before it, so their order can't matter.
  before = copy hits
  var is_any_hit = false
  for spot, _ in field.dominoes {
    invariant every each: Spot {
      if before.has(each) or _rest.has(each) or not field.dominoes.has(each) {
        hits.get(each) == before.get(each)
      } else {
        laws.is_outcome(desert, field, before, each, tick, hits.get(each))
      }
    }

    if before.has(spot) { continue }
    hits[spot] = hit_by_neighbors(desert, field, before, spot, tick) else continue
    is_any_hit = true
  }

  is_any_hit
}

// A pushed domino falls just the way that it's pushed, even if it's a fork.
fn hit_by_pushes(field: Field, pushes: [Push], spot: Spot) -> Hit? {
  pushed =
    Sides.such_that(side => field.has_end(spot, side) and pushes.has(Push { spot, toward: side }))
  match pushed.count() {
    0 => none
    1 => Hit { tick: 0, toward: pushed }
    else => Hit { tick: 0, toward: Sides {} }
  }
}

fn hit_by_neighbors(desert: Desert, field: Field, hits: Hits, spot: Spot, tick: Int) -> Hit? {
  claim laws.is_outcome(desert, field, hits, spot, tick, result)

  ends = (try field.dominoes.get(spot)).ends
  struck =
    Sides.such_that(side => ends.has(side) and is_reached(desert, hits, spot.cell, side, tick))
  match struck.count() {
    0 => none
    1 => Hit { tick, toward: ends.without(struck) }
    else => Hit { tick, toward: Sides {} }
  }
}

// Returns whether a domino lands in the cell on this tick, from the neighbor on this side.
fn is_reached(desert: Desert, hits: Hits, cell: Cell, side: Side, tick: Int) -> Bool {
  next = cell.next(side) else return false
  landing_tick(desert, hits, Spot { cell: next }, side.opposite()) == tick
    or landing_tick(desert, hits, Spot { cell: next, level: :bridge }, side.opposite()) == tick
}

// Returns when a domino lands in the next cell on this side, or none if it doesn't fall that way.
pub fn landing_tick(desert: Desert, hits: Hits, spot: Spot, side: Side) -> Int? {
  hit = try hits.get(spot)
  if not hit.toward.has(side) { return none }
  next = try spot.cell.next(side)
  hit.tick + ticks_to_fall(desert.height(next) - desert.height(spot.cell))
}
