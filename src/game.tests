import ./helpers { cell, sides }

fn begun(player_count: PlayerCount, turns: TurnCount) -> Game {
  var game = Game(Setup { player_count, turns, seed: 1 })
  for _ in 0..player_count { _ = game.sit() }
  game
}

fn ready_to_push(player_count: PlayerCount) -> Game {
  var game = begun(player_count, 1)
  for color in game.colors() { game.pass(color) }
  game
}

test "a game begins when it's full, and a seat given up before that is free again" {
  var game = Game(Setup { player_count: 3, turns: 1, seed: 1 })
  expect [game.sit(), game.sit()] == [:red, :blue]
  expect game.pass(:red) fails :not_building
  game.leave(:red)
  expect [game.sit(), game.sit()] == [:red, :green]
  expect game.stage == :building(1, :red)

  game.leave(:blue)
  expect game.sit() fails :no_seat
}

test "a turn is three pieces, and one that doesn't fit isn't counted" {
  var game = begun(2, 1)
  straight = Piece.domino(sides("WE"))
  expect game.stand(:blue, cell("I6"), straight) fails Refusal.not_your_turn
  expect game.stand(:red, cell("A1"), straight) fails field.Misfit.not_joined
  for name in ["I6", "J6", "G6"] { game.stand(:red, cell(name), straight) }
  expect game.stage == :building(1, :blue) and game.pieces_left == 3
}

test "everyone gets the same number of turns, in order" (
  player_count: PlayerCount,
  turns: TurnCount,
) {
  var game = begun(player_count, turns)
  for turn in 1..=turns {
    for color in Color.all[..player_count] {
      expect game.stage == :building(turn, color)
      expect game.choose_push(color, grid.middle, :east) fails :not_pushing
      game.pass(color)
    }
  }

  expect game.stage == :pushing
}

test "the turns of a player who left are skipped" {
  var game = begun(3, 2)
  game.leave(:red)
  expect game.stage == :building(1, :blue)
  game.leave(:green)
  game.pass(:blue)
  expect game.stage == :building(2, :blue)
}

test "the pushes are revealed when the last player has chosen or left" {
  var game = ready_to_push(3)
  expect game.choose_push(:red, cell("A1"), :east) fails :no_such_end
  game.choose_push(:red, grid.middle, :east)
  expect game.choose_push(:red, grid.middle, :west) fails :already_chosen
  game.leave(:red)
  game.choose_push(:green, grid.middle, :north)
  expect game.revealed_pushes() is none

  game.leave(:blue)
  expect game.revealed_pushes()?.keys() == [:red, :green]
}
