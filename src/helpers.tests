// Short ways for tests to write cells, maps and fields.
import random
import ./collapse { Push }
import ./desert { Desert }
import ./field { Color, Field, Piece, Spot }
import ./grid { Cell, Side, Sides }

pub fn cell(name: Str) -> Cell { Cell.parse(name) else panic("not a cell") }

pub fn sides(letters: Str) -> Sides { Sides.parse(letters) else panic("not sides") }

pub fn flat_desert(oases: Str = "") -> Desert {
  Desert { heights: [[0; 15]; 11], oases: oases.words().map(name => cell(name)) }
}

// Stands pieces such as "red I6 WE, blue J6 WNS, red I6". One with no ends is a crossing.
pub fn stand_all(edit standing: Field, map: Desert, pieces: Str) {
  for each in pieces.split(',') {
    [owner, name, ..] = each.words().list() else panic("not a piece")
    ends = sides(each.words().get(2) else "")
    standing.stand(
      map,
      Color.from_name(owner) else panic("not a color"),
      cell(name),
      piece_with(ends),
    )
  }
}

pub fn field_of(pieces: Str) -> Field {
  var standing = Field()
  stand_all(edit standing, flat_desert(), pieces)
  standing
}

// Reads pushes such as "H6 E, I6 N".
pub fn pushes_on(standing: Field, pushes: Str) -> List<Push> {
  pushes.split(',').map(each => {
    [name, letter] = each.words().list() else panic("not a push")
    toward = sides(letter).list()[0]
    spot: Spot = standing.spot_with_end(cell(name), toward) else panic("no such end")
    Push { spot, toward }
  })
}

// Tries pieces at random near those that stand, so the field has loops, forks and crossings.
pub fn random_field(edit rng: random.Rng, map: Desert, tries: Int) -> Field {
  var standing = Field()
  for _ in 0..tries {
    near = rng.choice(standing.dominoes.keys()) else panic("the hub is always there")
    site = near.cell.next(Side.all[rng.below(4)]) else continue
    ends = Sides.such_that(_ => rng.chance(0.55))
    standing.stand(map, Color.all[rng.below(4)], site, piece_with(ends)) catch _ {}
  }

  standing
}

pub fn piece_with(ends: Sides) -> Piece {
  match ends.count() {
    2 => :domino(ends)
    3 => :fork(ends)
    else => :crossing
  }
}
