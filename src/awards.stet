// Who gets each oasis once the field has collapsed.
import ./collapse { Hits }
import ./desert { Desert }
import ./field { Color, Field, Spot }
import ./grid { Cell, Side }
import ./laws

pub const water_per_oasis = 12  // Two, three or four players can share it evenly.

type Winners = List<Color> where 1 <= it.size <= 4

pub data Award { oasis: Cell, tick: Int, winners: Winners }

// How much water each winner gets.
pub fn Award.share(self) -> Int {
  // Sharing neither spills water nor makes any.
  claim result * @winners.size == 12

  water_per_oasis / @winners.size
}

// Returns none if no domino reached the oasis.
pub fn award(desert: Desert, field: Field, hits: Hits, oasis: Cell) -> Award? {
  // If any domino reaches the oasis, it's awarded then or earlier.
  claim every color: Color, tick: Int {
    if reaches(desert, field, hits, oasis, color, tick) { result is some(won) and won.tick <= tick }
  }

  // The winners are just those who reach it on that tick.
  claim if result is some(won) {
    won.oasis == oasis and every color: Color {
      won.winners.has(color) == reaches(desert, field, hits, oasis, color, won.tick)
    }
  }

  // Nobody gets two shares of one oasis.
  claim if result is some(won) {
    every color: Color { won.winners.count(winner => winner == color) <= 1 }
  }

  arrivals = arrivals_at(desert, field, hits, oasis)
  tick = (try arrivals.min_by(arrival => arrival.tick)).tick
  Award { oasis, tick, winners: Color.all.filter(color => arrivals.has(Arrival { color, tick })) }
}

pub fn award_all(desert: Desert, field: Field, hits: Hits) -> List<Award> {
  claim are_due(desert, field, hits, result)

  desert.oases.filter_map(oasis => award(desert, field, hits, oasis))
}

pub fn water_of(awards: [Award], color: Color) -> Int {
  claim result == water_due(awards, color)

  awards.sum(won => if won.winners.has(color) { won.share() } else { 0 })
}

// Returns the colors with the most water, or none of them if nobody has any.
pub fn leaders(awards: [Award]) -> List<Color> {
  claim every color: Color { result.has(color) == is_leader(awards, color) }

  Color.all.filter(color => {
    water = water_of(awards, color)
    water > 0 and Color.all.all(other => water_of(awards, other) <= water)
  })
}

data Arrival { color: Color, tick: Int }

fn arrivals_at(desert: Desert, field: Field, hits: Hits, oasis: Cell) -> List<Arrival> {
  claim every color: Color, tick: Int {
    result.has(Arrival { color, tick }) == reaches(desert, field, hits, oasis, color, tick)
  }

  var arrivals = List<Arrival>()
  for spot, domino in field.dominoes {
    invariant every color: Color, tick: Int {
      arrivals.has(Arrival { color, tick }) == any done: Spot {
        not _rest.has(done) and falls_into(desert, field, hits, done, oasis, color, tick)
      }
    }

    color = domino.owner else continue  // The hub is never beside an oasis.
    tick = arrival_tick(desert, hits, spot, oasis) else continue
    arrivals.push(Arrival { color, tick })
  }

  arrivals
}

fn arrival_tick(desert: Desert, hits: Hits, spot: Spot, oasis: Cell) -> Int? {
  claim every tick: Int {
    (result == tick) == lands_in(desert, hits, spot, oasis, tick)
  }

  side = try Side.all.first_where(side => spot.cell.next(side) == oasis)
  collapse.landing_tick(desert, hits, spot, side)
}

// Each oasis that's reached is awarded once, to just those who reach it first, and no other is.
pub spec fn are_due(desert: Desert, field: Field, hits: Hits, awards: [Award]) -> Bool {
  (every oasis in desert.oases { is_settled(desert, field, hits, awards, oasis) })
    and (every won in awards { is_due(desert, field, hits, won) })
    and every cell: Cell {
      awards.count(won => won.oasis == cell) <= desert.oases.count_of(cell)
    }
}

// If any domino reaches the oasis, it's awarded then or earlier.
spec fn is_settled(desert: Desert, field: Field, hits: Hits, awards: [Award], oasis: Cell) -> Bool {
  every color: Color, tick: Int {
    if reaches(desert, field, hits, oasis, color, tick) {
      any won in awards { won.oasis == oasis and won.tick <= tick }
    }
  }
}

// Each color that reaches the oasis on the award's tick has one share, and no other has any.
spec fn is_due(desert: Desert, field: Field, hits: Hits, won: Award) -> Bool {
  every color: Color {
    won.winners.has(color) == reaches(desert, field, hits, won.oasis, color, won.tick)
      and won.winners.count(winner => winner == color) <= 1
  }
}

spec fn water_due(awards: [Award], color: Color) -> Int {
  awards.sum(won => if won.winners.has(color) { 12 / won.winners.size } else { 0 })
}

// The color has some water, and nobody has more.
pub spec fn is_leader(awards: [Award], color: Color) -> Bool {
  water_due(awards, color) > 0
    and every other: Color { water_due(awards, other) <= water_due(awards, color) }
}

// A domino of this color falls into the oasis on this tick.
spec fn reaches(
  desert: Desert,
  field: Field,
  hits: Hits,
  oasis: Cell,
  color: Color,
  tick: Int,
) -> Bool {
  any spot: Spot { falls_into(desert, field, hits, spot, oasis, color, tick) }
}

spec fn falls_into(
  desert: Desert,
  field: Field,
  hits: Hits,
  spot: Spot,
  oasis: Cell,
  color: Color,
  tick: Int,
) -> Bool {
  field.dominoes.get(spot) is some(domino)
    and domino.owner == color
    and lands_in(desert, hits, spot, oasis, tick)
}

spec fn lands_in(desert: Desert, hits: Hits, spot: Spot, oasis: Cell, tick: Int) -> Bool {
  any side: Side {
    spot.cell.next(side) == oasis and laws.lands(desert, hits, spot, side, tick)
  }
}
