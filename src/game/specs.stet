// The terms that Game's claims use, and a proof about two moves in a row. Nothing here runs. Keep
// it apart from the code, so that one slip can't change both.
part of game

// Numbers a game's stages in order, with four places in each turn. The last is `4 * turns + 5`.
spec fn progress(game: Game) -> Int {
  match game.stage {
    :gathering => 0
    :building(turn, color) => place(turn, color)
    :pushing => 4 * game.setup.turns + 4
    :over => 4 * game.setup.turns + 5
  }
}

spec fn place(turn: Int, color: Color) -> Int { 4 * turn + Int(color) }

pub spec fn is_active(game: Game, color: Color) -> Bool {
  game.seated.get(color) is some(:connected | :away)
}

spec fn have_all_chosen(game: Game) -> Bool {
  every color: Color { not is_active(game, color) or game.pushes.has(color) }
}

// The first active player after this place has a whole turn. If there's none, it's time to push.
spec fn has_moved_on(game: Game, from: Int) -> Bool {
  is_ready = match game.stage {
    :building(_, color) => is_active(game, color) and game.pieces_left == 3 and game.undos_left == 3
    :pushing => true
    :gathering | :over => false
  }

  is_ready and from < progress(game) and every turn in 1..=game.setup.turns {
    every color: Color {
      not (is_active(game, color) and from < place(turn, color) < progress(game))
    }
  }
}

// Going and returning gains or loses nobody a turn, a piece or a push.
spec fn only_changes_presence(before: Game, after: Game, color: Color) -> Bool {
  after.stage == before.stage
    and after.pieces_left == before.pieces_left
    and identical(after.pushes, before.pushes)
    and every other: Color {
      other == color or after.seated.get(other) == before.seated.get(other)
    }
}

// The field as this turn began, which has just the pieces that are final.
spec fn final_field(game: Game) -> Field {
  if game.placements.is_empty() { game.field } else { game.placements[0].field_before }
}

pub spec fn keeps_final_pieces(before: Game, after: Game) -> Bool {
  opaque
  field.keeps_dominoes(final_field(before), final_field(after))
}

// Each of this turn's pieces was stood by this color, on the field that the one before it left.
// There are never more than two, since a third ends the turn, and so can't be taken back.
spec fn is_built_by(game: Game, color: Color) -> Bool {
  match game.placements {
    [] => true
    [only] => leads_to(only, color, game.field)
    [first, second] =>
      leads_to(first, color, second.field_before) and leads_to(second, color, game.field)
    else => false
  }
}

spec fn leads_to(placement: Placement, color: Color, after: Field) -> Bool {
  field.is_stood(placement.field_before, after, color, placement.cell, placement.piece)
    and field.keeps_dominoes(placement.field_before, after)
}

// A piece that's taken back leaves nothing behind but a spent undo, so it can't affect the
// collapse, and the next undo finds the piece before it.
pub fn undo_leaves_no_trace(
  edit game: Game,
  color: Color,
  cell: Cell,
  piece: Piece,
) -> ProofOnly<Bool> fails nothing {
  proved require game.pieces_left > 1, game.undos_left > 0
  claim result

  before = copy game
  game.stand(color, cell, piece) catch _ { return proof_only(true) }
  taken = game.undo(color) catch _ { return proof_only(false) }
  proof_only(
    taken == (cell, piece) and identical(game, Game { ..before, undos_left: before.undos_left - 1 })
  )
}

// The two games differ at most in which dominoes were pushed, and which way.
pub spec fn look_alike(a: Game, b: Game) -> Bool {
  identical(a.setup, b.setup)
    and identical(a.desert, b.desert)
    and identical(a.field, b.field)
    and identical(a.stage, b.stage)
    and identical(a.seated, b.seated)
    and identical(a.placements, b.placements)
    and a.pieces_left == b.pieces_left
    and a.undos_left == b.undos_left
    and every color: Color { a.pushes.has(color) == b.pushes.has(color) }
}
