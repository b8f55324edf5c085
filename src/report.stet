// What players are told about the state of a game. The news of each move is in moves.stet.
import ./field { Color }
import ./game { Game, Stage }
import ./picture

pub fn summary(id: Int, game: Game) -> Text {
  setup = game.setup
  seats = "{game.seated.size} of {setup.player_count} players"
  "game {id}: {seats}, {setup.turns.with_noun("turn", "turns")} each, seed {setup.seed}"
}

// The reply to `map`.
pub fn view(game: Game, color: Color) -> Text {
  away = game.away()
  away_line = if away.is_empty() { "" } else { "Away: {joined_by_commas(away)}.\n" }
  "{board(game)}\n{picture.legend}\n{away_line}You are {color.name}. {status(game)}"
}

// The reply to `rejoin`. There's no clock until the game begins.
pub fn welcome_back(game: Game, color: Color, time_left: Duration?) -> Text {
  var lines = "Welcome back.\n{view(game, color)}"
  if time_left is some(time) and game.awaited().has(color) {
    lines.add("\nYou have {time.seconds()}s left.")
  }

  lines
}

pub fn with_status(news: Str, game: Game) -> Text { "{news}\n{status(game)}" }

// What follows the news of a change. Each new stage begins with the map.
pub fn update(game: Game, before: Stage, move_time: Duration) -> Text {
  if game.stage == before { return status(game) }
  if before is not :gathering { return "{board(game)}\n{status(game)}" }

  """
    {board(game)}
    {picture.legend}
    You have {move_time} for each turn, and to push.
    {status(game)}
    """
}

fn board(game: Game) -> Text { picture.draw(game.desert, game.field) }

// Names the players who have to move.
pub fn awaited(game: Game) -> Text { joined_by_commas(game.awaited()) }

fn joined_by_commas(colors: [Color]) -> Text { colors.map(color => color.name).join(", ") }

// Says what the game is waiting for.
pub fn status(game: Game) -> Text {
  match game.stage {
    :gathering => {
      free_seats = game.setup.player_count - game.seated.size
      "Waiting for {free_seats.with_noun("more player", "more players")}."
    }
    :building(turn, color) => {
      pieces = game.pieces_left.with_noun("piece", "pieces")
      "Turn {turn} of {game.setup.turns}: {color.name} may stand {pieces}."
    }
    :pushing => "Time to push, in secret. Waiting for {awaited(game)}."
    :over => "The game is over."
  }
}
