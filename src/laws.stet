// What makes a collapse right, said of its outcome and not of how it's worked out. Nothing here
// runs. Keep it apart from the code in collapse.stet, so that one slip can't change both.
import ./collapse { Hit, Hits, Push }
import ./desert { Desert, ticks_to_fall }
import ./field { Field, Spot }
import ./grid { Cell, Side }

pub spec fn is_pushed(field: Field, pushes: [Push], spot: Spot, side: Side) -> Bool {
  field.has_end(spot, side) and pushes.has(Push { spot, toward: side })
}

// The domino at `from` falls toward this side, and lands in the next cell on this tick.
pub spec fn lands(desert: Desert, hits: Hits, from: Spot, side: Side, tick: Int) -> Bool {
  hits.get(from) is some(hit)
    and hit.toward.has(side)
    and from.cell.next(side) is some(next)
    and tick == hit.tick + ticks_to_fall(desert.height(next) - desert.height(from.cell))
}

// A neighbor lands on this end of the domino on this tick.
pub spec fn is_struck(
  desert: Desert,
  field: Field,
  hits: Hits,
  spot: Spot,
  end: Side,
  tick: Int,
) -> Bool {
  field.has_end(spot, end)
    and spot.cell.next(end) is some(next)
    and (lands(desert, hits, Spot { cell: next }, end.opposite(), tick)
      or lands(desert, hits, Spot { cell: next, level: :bridge }, end.opposite(), tick))
}

pub spec fn is_lawful(desert: Desert, field: Field, pushes: [Push], hits: Hits) -> Bool {
  has_causes(desert, field, pushes, hits)
    and heeds_pushes(field, pushes, hits)
    and heeds_strikes(desert, field, hits)
    and falls_rightly(desert, field, pushes, hits)
}

// A domino is only hit by a push at tick 0, or by a neighbor later.
pub spec fn has_causes(desert: Desert, field: Field, pushes: [Push], hits: Hits) -> Bool {
  every spot, hit in hits {
    if hit.tick == 0 {
      any side: Side { is_pushed(field, pushes, spot, side) }
    } else {
      hit.tick > 0 and struck_end_count(desert, field, hits, spot, hit.tick) > 0
    }
  }
}

// A push always counts.
pub spec fn heeds_pushes(field: Field, pushes: [Push], hits: Hits) -> Bool {
  every spot: Spot, side: Side {
    if is_pushed(field, pushes, spot, side) { hits.get(spot) is some(hit) and hit.tick == 0 }
  }
}

// No wave fizzles out: a domino that's struck is hit then, unless it already has been.
pub spec fn heeds_strikes(desert: Desert, field: Field, hits: Hits) -> Bool {
  every spot: Spot, end: Side, tick: Int {
    if is_struck(desert, field, hits, spot, end, tick) {
      hits.get(spot) is some(hit) and hit.tick <= tick
    }
  }
}

// A pushed domino falls the way that it's pushed, and a struck one toward its other ends. But one
// that's pushed two ways, or struck at two ends at once, passes nothing on.
pub spec fn falls_rightly(desert: Desert, field: Field, pushes: [Push], hits: Hits) -> Bool {
  every spot, hit in hits {
    every side: Side {
      hit.toward.has(side)
        == if hit.tick == 0 {
          every other: Side { is_pushed(field, pushes, spot, other) == (other == side) }
        } else {
          field.has_end(spot, side)
            and not is_struck(desert, field, hits, spot, side, hit.tick)
            and struck_end_count(desert, field, hits, spot, hit.tick) == 1
        }
    }
  }
}

pub spec fn struck_end_count(
  desert: Desert,
  field: Field,
  hits: Hits,
  spot: Spot,
  tick: Int,
) -> Int {
  Int(is_struck(desert, field, hits, spot, :north, tick))
    + Int(is_struck(desert, field, hits, spot, :east, tick))
    + Int(is_struck(desert, field, hits, spot, :south, tick))
    + Int(is_struck(desert, field, hits, spot, :west, tick))
}

// What one tick does to a domino that's still standing.
pub spec fn is_outcome(
  desert: Desert,
  field: Field,
  hits: Hits,
  spot: Spot,
  tick: Int,
  outcome: Hit?,
) -> Bool {
  count = struck_end_count(desert, field, hits, spot, tick)
  hit = outcome else return count == 0
  count > 0 and hit.tick == tick and every side: Side {
    hit.toward.has(side)
      == (count == 1
        and field.has_end(spot, side)
        and not is_struck(desert, field, hits, spot, side, tick))
  }
}

// A fall takes time, so the hits of one tick change nothing about who's struck up to that tick.
pub proof fn strikes_stand(desert: Desert, field: Field, before: Hits, after: Hits, tick: Int) {
  require every spot, hit in before { after.get(spot) == hit }
  require every spot, hit in after { before.has(spot) or hit.tick == tick }

  claim every spot: Spot, end: Side, when: Int {
    when > tick
      or is_struck(desert, field, after, spot, end, when)
        == is_struck(desert, field, before, spot, end, when)
  }
}
