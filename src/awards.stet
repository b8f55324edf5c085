// Who gets each oasis once the field has collapsed.
import ./collapse { Hits }
import ./desert { Desert }
import ./field { Color, Field, Spot }
import ./grid { Cell, Side }
import ./laws

pub const water_per_oasis = 12  // Two, three or four players can share it evenly.

type Winners = List<Color> where 1 <= it.size <= 4

pub data Award { oasis: Cell, tick: Int, winners: Winners }

// How much water each winner gets.
pub fn Award.share(self) -> Int {
  // Sharing neither spills water nor makes any.
  claim result * @winners.size == 12

  water_per_oasis / @winners.size
}

// Returns none if no domino reached the oasis.
pub fn award(desert: Desert, field: Field, hits: Hits, oasis: Cell) -> Award? {
  // If any domino reaches the oasis, it's awarded then or earlier.
  claim every color: Color, tick: Int {
    if reaches(desert, field, hits, oasis, color, tick) { result is some(won) and won.tick <= tick }
  }

  // The winners are just those who reach it on that tick.
  claim if result is some(won) {
    won.oasis == oasis and every color: Color {
      won.winners.has(color) == reaches(desert, field, hits, oasis, color, won.tick)
    }
  }

  // Nobody gets two shares of one oasis.
  claim if result is some(won) {
    every color: Color { won.winners.count(winner => winner == color) <= 1 }
  }

  arrivals = arrivals_at(desert, field, hits, oasis)
  tick = (try arrivals.min_by(arrival => arrival.tick)).tick
  Award { oasis, tick, winners: Color.all.filter(color => arrivals.has(Arrival { color, tick })) }
}

pub fn award_all(desert: Desert, field: Field, hits: Hits) -> List<Award> {
  desert.oases.filter_map(oasis => award(desert, field, hits, oasis))
}

pub fn water_of(awards: [Award], color: Color) -> Int {
  awards.sum(won => if won.winners.has(color) { won.share() } else { 0 })
}

// Returns the colors with the most water, or none of them if nobody has any.
pub fn leaders(awards: [Award]) -> List<Color> {
  Color.all.filter(color => {
    water = water_of(awards, color)
    water > 0 and Color.all.all(other => water_of(awards, other) <= water)
  })
}

data Arrival { color: Color, tick: Int }

fn arrivals_at(desert: Desert, field: Field, hits: Hits, oasis: Cell) -> List<Arrival> {
  claim every color: Color, tick: Int {
    result.has(Arrival { color, tick }) == reaches(desert, field, hits, oasis, color, tick)
  }

  var arrivals = List<Arrival>()
  for spot, domino in field.dominoes {
    invariant every color: Color, tick: Int {
      arrivals.has(Arrival { color, tick }) == any done: Spot {
        not _rest.has(done) and falls_into(desert, field, hits, done, oasis, color, tick)
      }
    }

    color = domino.owner else continue  // The hub is never beside an oasis.
    tick = arrival_tick(desert, hits, spot, oasis) else continue
    arrivals.push(Arrival { color, tick })
  }

  arrivals
}

fn arrival_tick(desert: Desert, hits: Hits, spot: Spot, oasis: Cell) -> Int? {
  claim every tick: Int {
    (result == tick) == lands_in(desert, hits, spot, oasis, tick)
  }

  side = try Side.all.first_where(side => spot.cell.next(side) == oasis)
  collapse.landing_tick(desert, hits, spot, side)
}

// A domino of this color falls into the oasis on this tick.
spec fn reaches(
  desert: Desert,
  field: Field,
  hits: Hits,
  oasis: Cell,
  color: Color,
  tick: Int,
) -> Bool {
  any spot: Spot { falls_into(desert, field, hits, spot, oasis, color, tick) }
}

spec fn falls_into(
  desert: Desert,
  field: Field,
  hits: Hits,
  spot: Spot,
  oasis: Cell,
  color: Color,
  tick: Int,
) -> Bool {
  field.dominoes.get(spot) is some(domino)
    and domino.owner == color
    and lands_in(desert, hits, spot, oasis, tick)
}

spec fn lands_in(desert: Desert, hits: Hits, spot: Spot, oasis: Cell, tick: Int) -> Bool {
  any side: Side {
    spot.cell.next(side) == oasis and laws.lands(desert, hits, spot, side, tick)
  }
}
