import ./helpers { cell, field_of, flat_desert, sides }

fn Field.at(self, name: Str, level: Level = :sand) -> Domino? {
  @dominoes.get(Spot { cell: helpers.cell(name), level })
}

test "a piece has to meet an end of the field" {
  field = field_of("red I6 WN, blue I5 SEW")
  expect field.at("I6") == Domino { owner: :red, ends: sides("WN") }
  expect field.at("I5") == Domino { owner: :blue, ends: sides("SEW") }

  expect field_of("red A1 SE") fails :not_joined
  expect field_of("red I6 NS") fails :not_joined
  expect field_of("red I6 WN, red J6 WE") fails :not_joined
}

test "a piece needs free sand, and the right number of ends" {
  expect field_of("red H6 WE") fails :occupied
  expect field_of("red I6 WE, blue I6 WN") fails :occupied

  var field = Field()
  expect field.stand(flat_desert("I6"), :red, cell("I6"), :domino(sides("WE"))) fails :on_oasis
  piece = each(Piece.domino(sides("W")), Piece.domino(sides("WNE")), Piece.fork(sides("WNES")))
  expect field.stand(flat_desert(), :red, cell("I6"), piece) fails :wrong_end_count
}

test "a domino that becomes a fork keeps its owner and its ends" {
  expect field_of("red I6 WE, blue I6 WEN").at("I6") == Domino { owner: :red, ends: sides("WEN") }
  expect field_of("red I6 WE, blue I6 WNS") fails :fork_drops_end
  expect field_of("red I6 WEN, blue I6 WES") fails :occupied
  expect field_of("red H6 WES") fails :occupied
}

test "a crossing carries a second line over a straight domino" {
  approach = "red I6 WE, blue H5 SE, blue I5 WS"
  field = field_of("{approach}, blue I6, blue I7 NS")
  expect field.at("I6") == Domino { owner: :red, ends: sides("WE") }
  expect field.at("I6", :bridge) == Domino { owner: :blue, ends: sides("NS") }

  expect field_of("{approach}, blue I6, red I6 WES") fails :occupied
  expect field_of("{approach}, blue I6, red I6") fails :occupied
  expect field_of("{approach}, blue {each("H5", "H6", "J6")}") fails :nothing_to_span
  expect field_of("red I6 WE, blue I6") fails :not_joined
}
