// Proves that a collapse depends only on the field's shape and on which pushes were made. So who
// owns a domino, who stood theirs first and who pushed first can't favor any wave.
import ./collapse { Hits, Push }
import ./desert { Desert }
import ./field { Field, Spot }
import ./grid { Side, Sides }
import ./laws { is_lawful }

pub proof fn only_the_shape_matters(
  desert: Desert,
  a: Field,
  b: Field,
  a_pushes: [Push],
  b_pushes: [Push],
  x: Hits,
  y: Hits,
) {
  require have_same_shape(a, b), are_same_pushes(a_pushes, b_pushes)
  require identical(x, collapse.play(desert, a, a_pushes))
  require identical(y, collapse.play(desert, b, b_pushes))

  claim every spot: Spot { x.get(spot) == y.get(spot) }

  prove every spot, hit in x { y.get(spot) == hit } by {
    agree_up_to(desert, a, b, a_pushes, b_pushes, x, y, hit.tick)
  }

  prove every spot, hit in y { x.get(spot) == hit } by {
    agree_up_to(desert, a, b, a_pushes, b_pushes, x, y, hit.tick)
  }
}

spec fn have_same_shape(a: Field, b: Field) -> Bool {
  every spot: Spot, side: Side { a.has_end(spot, side) == b.has_end(spot, side) }
}

spec fn are_same_pushes(a: [Push], b: [Push]) -> Bool {
  every push: Push { a.has(push) == b.has(push) }
}

// Each of x's hits up to this tick is also one of y's.
spec fn is_within(x: Hits, y: Hits, tick: Int) -> Bool {
  every spot, hit in x { hit.tick > tick or y.get(spot) == hit }
}

// The laws leave no choice, since each tick's hits follow from the earlier ones.
proof fn agree_up_to(
  desert: Desert,
  a: Field,
  b: Field,
  a_pushes: [Push],
  b_pushes: [Push],
  x: Hits,
  y: Hits,
  tick: Int,
) {
  require have_same_shape(a, b), are_same_pushes(a_pushes, b_pushes)
  require is_lawful(desert, a, a_pushes, x), is_lawful(desert, b, b_pushes, y)
  decreases max(tick + 1, 0)

  claim is_within(x, y, tick) and is_within(y, x, tick)

  if tick >= 0 {
    agree_up_to(desert, a, b, a_pushes, b_pushes, x, y, tick - 1)
    agree_next(desert, a, b, a_pushes, b_pushes, x, y, tick)
    agree_next(desert, b, a, b_pushes, a_pushes, y, x, tick)
  }
}

proof fn agree_next(
  desert: Desert,
  a: Field,
  b: Field,
  a_pushes: [Push],
  b_pushes: [Push],
  x: Hits,
  y: Hits,
  tick: Int,
) {
  require have_same_shape(a, b), are_same_pushes(a_pushes, b_pushes)
  require is_lawful(desert, a, a_pushes, x), is_lawful(desert, b, b_pushes, y)
  require is_within(x, y, tick - 1), is_within(y, x, tick - 1)

  claim is_within(x, y, tick)

  prove every spot: Spot, end: Side {
    laws.is_struck(desert, a, x, spot, end, tick) == laws.is_struck(desert, b, y, spot, end, tick)
  }

  prove every spot: Spot, side: Side {
    laws.is_pushed(a, a_pushes, spot, side) == laws.is_pushed(b, b_pushes, spot, side)
  }

  prove every spot, hit in x {
    hit.tick != tick or (y.get(spot) is some(twin) and twin.tick == tick)
  }

  prove every spot, hit in x {
    every side: Side {
      hit.tick != tick
        or (y.get(spot) is some(twin) and twin.toward.has(side) == hit.toward.has(side))
    }
  }

  prove every spot, hit in x { hit.tick != tick or y.get(spot) == hit } by {
    if y.get(spot) is some(twin) { same_sides(hit.toward, twin.toward) }
  }
}

proof fn same_sides(a: Sides, b: Sides) {
  claim if (every side: Side { a.has(side) == b.has(side) }) { a == b }
}
