// Dominoes Across the Dunes: a game server for plain line-by-line clients.

import cli
import net
import tasks
import server/listener
import ./game
import ./keys
import ./lobby { GameLimit, Shared }
import ./moves
import ./talk

type MoveTime = Duration where it >= 1s, "has to be at least 1s"

// Serves Dominoes Across the Dunes.
data Options is cli.Cli {
  listen: net.Address,            // where players connect
  tick: Duration = 250ms,         // how long each tick of a collapse is shown
  move_time: MoveTime = 5m,       // how long a player has for a turn, or to push
  max_games: GameLimit = 10_000,  // how many games the server holds at once
}

// Only the clock ends a wait, only leaving gives up a seat, and only a player's own move builds,
// passes or pushes.
claim never uses game.Game.stop_waiting except [lobby.Lobby.move_on_if_late]
claim never uses lobby.Lobby.move_on_if_late except [lobby.enforce_deadlines]
claim never uses game.Game.leave except [lobby.Lobby.vacate]
claim never uses game.Game.stand except [moves.make]
claim never uses game.Game.pass except [moves.make]
claim never uses game.Game.choose_push except [moves.make]
claim never uses moves.make except [lobby.Lobby.make_move]

// A seat is only ever given by `join`, or by `rejoin` to whoever has its key.
claim never uses game.Game.sit except [lobby.Lobby.join]
claim never uses keys.Keyring.issue except [lobby.Lobby.give_key]
claim never uses lobby.Lobby.give_key except [lobby.Lobby.join]
claim never uses lobby.Lobby.reseat except [lobby.Lobby.rejoin]

// The exit code is 2 for a bad option, and 1 for any other failure.
fn main() {
  Options { listen: address, tick, move_time, max_games } = cli.read<Options>("dunes")
  with Shared = lobby.new(tick, move_time, max_games) {
    has_listened = listener.serve(
      address.host,
      address.port,
      talk.options,
      port => Console.line("listening on {address.line_with_port(port)}"),
      connection => talk.handle_connection(edit connection),
      talk.send_goodbye,
      background: lobby.enforce_deadlines,
    )
    if not has_listened { tasks.quit(1) }
  }
}
