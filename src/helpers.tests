// Short ways for tests to write cells, maps and fields.
import ./collapse { Push }
import ./desert { Desert }
import ./field { Color, Field, Piece, Spot }
import ./grid { Cell, Sides }

pub fn cell(name: Str) -> Cell { Cell.parse(name) else panic("not a cell") }

pub fn sides(letters: Str) -> Sides { Sides.parse(letters) else panic("not sides") }

pub fn flat_desert(oases: Str = "") -> Desert {
  Desert { heights: [[0; 15]; 11], oases: oases.words().map(name => cell(name)) }
}

// Stands pieces such as "red I6 WE, blue J6 WNS, red I6". One with no ends is a crossing.
pub fn stand_all(edit standing: Field, map: Desert, pieces: Str) {
  for each in pieces.split(',') {
    [owner, name, ..] = each.words().list() else panic("not a piece")
    ends = sides(each.words().get(2) else "")
    piece: Piece = match ends.count() {
      0 => :crossing
      2 => :domino(ends)
      else => :fork(ends)
    }

    standing.stand(map, Color.from_name(owner) else panic("not a color"), cell(name), piece)
  }
}

pub fn field_of(pieces: Str) -> Field {
  var standing = Field()
  stand_all(edit standing, flat_desert(), pieces)
  standing
}

// Reads pushes such as "H6 E, I6 N".
pub fn pushes_on(standing: Field, pushes: Str) -> List<Push> {
  pushes.split(',').map(each => {
    [name, letter] = each.words().list() else panic("not a push")
    toward = sides(letter).list()[0]
    spot: Spot = standing.spot_with_end(cell(name), toward) else panic("no such end")
    Push { spot, toward }
  })
}
