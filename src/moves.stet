// The moves that a seated player can make, and what the room is told of each.
import ./field { Color, Piece }
import ./game { Game, keeps_final_pieces }
import ./grid { Cell, Side }

pub type Move = stand(Cell, Piece) | undo | pass | push(Cell, toward: Side)

// Returns the news of the move, which all of the game's players are sent.
pub fn make(edit game: Game, color: Color, move: Move) -> Text {
  claim keeps_final_pieces(old game, game)
  claim if move is :undo {
    game.stage == old game.stage
  } else {
    field.keeps_dominoes(old game.field, game.field)
  }

  match move {
    :stand(cell, piece) => {
      game.stand(color, cell, piece)
      "{color.name} stands a {noun(piece)} at {cell.name()}{ends_suffix(piece)}."
    }
    :undo => {
      (cell, piece) = game.undo(color)
      "{color.name} takes back the {noun(piece)} at {cell.name()}."
    }
    :pass => {
      game.pass(color)
      "{color.name} passes."
    }
    :push(cell, toward) => {
      game.choose_push(color, cell, toward)
      "{color.name} has chosen a push."
    }
  }
}

table noun(piece: Piece) -> Str {
  :domino(_) => "domino"
  :fork(_)   => "fork"
  :crossing  => "crossing"
}

// A crossing's ends follow from the domino under it, so they aren't named.
fn ends_suffix(piece: Piece) -> Text {
  if piece is :domino(ends) | :fork(ends) { " {ends.letters()}" } else { "" }
}
