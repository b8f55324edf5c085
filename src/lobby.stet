// The state that all connections share: the clients, and the games that they sit in. A change runs
// on a draft, so if it fails or panics, the state stays as it was and nobody is told anything.
// This file has the state, the claims that hold for all changes to it, and how a client arrives and
// goes. Each other subject has a part in lobby/.
part lobby/clocks, lobby/output, lobby/play, lobby/returning, lobby/seats, lobby/specs

import shared_state { SharedState, Table, Tx, Visitor }
import tasks
import server/listener
import ./archive { Archive }
import ./field { Color }
import ./game { Game, Setup, Stage }
import ./keys { Keyring }
import ./moves { Move }
import ./outbox { Outbox }
import ./replay { Frame }
import ./report

pub shared port Shared = SharedState<Lobby>

pub type ClientId = Int
pub type GameId = Int
pub type GameLimit = Int where it >= 1, "has to be at least 1"

data Seat { game: GameId, color: Color }

data Client {
  outbox: Outbox = Outbox(),
  seat: Seat? = none,
  has_heard_of_others: Bool = false,  // whether it has ever had news of coming and going
}

// A room whose game has begun can outlast its clients, but only until its clocks run out.
data Room {
  game: Game,
  members: Map<Color, ClientId> = Map(),  // the players who are connected
  keys: Keyring = Keyring(),
  deadline: MonotonicTime? = none,  // when the turn, or the time to push, runs out
}

pub table Mistake | message: Str {
  already_seated  | "you're already in a game"
  not_seated      | "you aren't in a game (try: games, join or new)"
  no_such_game    | "there's no such game"
  no_such_key     | "no seat has that key"
  too_many_games  | "the server has too many games"
}

pub type Lobby {
  tick: Duration,
  move_time: Duration,
  max_games: GameLimit,
  clients: Table<ClientId, Client> = Table(),
  rooms: Table<GameId, Room> = Table(),
  archive: Archive = Archive(),
  last_client: ClientId = 0,
  last_game: GameId = 0,
}
  // The server never holds more games than its limit.
  claim @rooms.size() <= @max_games
  claim every method { @max_games == old @max_games }

  claim every method except [visit_tables, advance] {
    if succeeds {
      keeps_all_final_pieces(old self, self)
        and keeps_running_clocks(old self, self)
        and closes_no_game_early(old self, self)
    }
  }

  claim every method except [visit_tables, advance, make_move] {
    if succeeds { keeps_all_dominoes(old self, self) }
  }

  // Each stage's clock is set to the whole move time as that stage begins.
  claim every method { @move_time == old @move_time }
  claim every method except [visit_tables, advance] {
    every id in 1..=old @last_game {
      if succeeds
          and (old @rooms).get(id) is some(was)
          and @rooms.get(id) is some(now)
          and now.game.stage != was.game.stage {
        last Clock.monotonic returned time and now.deadline == time + @move_time
      }
    }
  }

fn Lobby.visit_tables(edit self, edit visitor: Visitor) {
  @clients.visit(edit visitor)
  @rooms.visit(edit visitor)
  @archive.visit_tables(edit visitor)
}

pub fn new(tick: Duration, move_time: Duration, max_games: GameLimit) -> SharedState<Lobby> {
  shared_state.new(Lobby { tick, move_time, max_games }, Lobby.visit_tables)
}

pub fn Lobby.connect(edit self) -> ClientId {
  @last_client += 1
  @clients.put(@last_client, Client {})
  @last_client
}

// A cleanup calls this, and may do so twice.
pub fn Lobby.disconnect(edit self, edit tx: Tx, client: ClientId) {
  if @clients.get(client)?.seat is some(seat) {
    if @rooms.at(seat.game).game.stage is :gathering {
      @vacate(edit tx, seat)
    } else {
      @cut_off(edit tx, seat)
    }
  }

  @clients.remove(client)
}

// The client's own task calls this, and ends the connection once it has sent the farewell.
pub fn Lobby.quit(edit self, edit tx: Tx, client: ClientId) {
  if @clients.at(client).seat is some(seat) { @vacate(edit tx, seat) }
  @clients.at_to_edit(client).outbox.close(:quit)
}
