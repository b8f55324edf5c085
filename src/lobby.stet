// The state that all connections share: the clients, and the games that they sit in. A change runs
// on a draft, so if it fails or panics, the state stays as it was and nobody is told anything.
part lobby/clocks, lobby/output, lobby/specs

import shared_state { SharedState, Table, Tx, Visitor }
import tasks
import server/listener
import ./archive { Archive }
import ./field { Color }
import ./game { Game, Setup, Stage }
import ./keys { Keyring }
import ./moves { Move }
import ./outbox { Outbox }
import ./replay { Frame }
import ./report

const max_games_listed = 50

pub shared port Shared = SharedState<Lobby>

pub type ClientId = Int
pub type GameId = Int
pub type GameLimit = Int where it >= 1, "has to be at least 1"

data Seat { game: GameId, color: Color }

data Client {
  outbox: Outbox = Outbox(),
  seat: Seat? = none,
  has_heard_of_others: Bool = false,  // whether it has ever had news of coming and going
}

// A room whose game has begun can outlast its clients, but only until its clocks run out.
data Room {
  game: Game,
  members: Map<Color, ClientId> = Map(),  // the players who are connected
  keys: Keyring = Keyring(),
  deadline: MonotonicTime? = none,  // when the turn, or the time to push, runs out
}

pub table Mistake | message: Str {
  already_seated  | "you're already in a game"
  not_seated      | "you aren't in a game (try: games, join or new)"
  no_such_game    | "there's no such game"
  no_such_key     | "no seat has that key"
  too_many_games  | "the server has too many games"
}

pub type Lobby {
  tick: Duration,
  move_time: Duration,
  max_games: GameLimit,
  clients: Table<ClientId, Client> = Table(),
  rooms: Table<GameId, Room> = Table(),
  archive: Archive = Archive(),
  last_client: ClientId = 0,
  last_game: GameId = 0,
}
  // The server never holds more games than its limit.
  claim @rooms.size() <= @max_games
  claim every method { @max_games == old @max_games }

  claim every method except [visit_tables, advance] {
    if succeeds {
      keeps_all_final_pieces(old self, self)
        and keeps_running_clocks(old self, self)
        and closes_no_game_early(old self, self)
    }
  }

  claim every method except [visit_tables, advance, make_move] {
    if succeeds { keeps_all_dominoes(old self, self) }
  }

  // Each stage's clock is set to the whole move time as that stage begins.
  claim every method { @move_time == old @move_time }
  claim every method except [visit_tables, advance] {
    every id in 1..=old @last_game {
      if succeeds
          and (old @rooms).get(id) is some(was)
          and @rooms.get(id) is some(now)
          and now.game.stage != was.game.stage {
        last Clock.monotonic returned time and now.deadline == time + @move_time
      }
    }
  }

fn Lobby.visit_tables(edit self, edit visitor: Visitor) {
  @clients.visit(edit visitor)
  @rooms.visit(edit visitor)
  @archive.visit_tables(edit visitor)
}

pub fn new(tick: Duration, move_time: Duration, max_games: GameLimit) -> SharedState<Lobby> {
  shared_state.new(Lobby { tick, move_time, max_games }, Lobby.visit_tables)
}

pub fn Lobby.connect(edit self) -> ClientId {
  @last_client += 1
  @clients.put(@last_client, Client {})
  @last_client
}

// A cleanup calls this, and may do so twice.
pub fn Lobby.disconnect(edit self, edit tx: Tx, client: ClientId) {
  if @clients.get(client)?.seat is some(seat) {
    if @rooms.at(seat.game).game.stage is :gathering {
      @vacate(edit tx, seat)
    } else {
      @cut_off(edit tx, seat)
    }
  }

  @clients.remove(client)
}

// The client's own task calls this, and ends the connection once it has sent the farewell.
pub fn Lobby.quit(edit self, edit tx: Tx, client: ClientId) {
  if @clients.at(client).seat is some(seat) { @vacate(edit tx, seat) }
  @clients.at_to_edit(client).outbox.close(:quit)
}

pub fn Lobby.is_seated(self, client: ClientId) -> Bool { @clients.at(client).seat is not none }

fn Lobby.seat_of(self, client: ClientId) -> Seat fails Mistake {
  @clients.at(client).seat else fail Mistake.not_seated
}

// Lists the newest games that need players, and counts the rest.
pub fn Lobby.open_games(self) -> Text {
  ids = @rooms.keys_where((_, room) => room.game.stage is :gathering).sorted()
  if ids.is_empty() { return "No game needs players. Start one with: new 2" }
  var lines = ids.last_items(max_games_listed).map(id => report.summary(id, @rooms.at(id).game))
  hidden_count = ids.size - lines.size
  if hidden_count > 0 { lines.push("Older games not shown: {hidden_count}.") }
  lines.join("\n")
}

pub fn Lobby.view(self, client: ClientId) -> Text fails Mistake {
  seat = @seat_of(client)
  report.view(@rooms.at(seat.game).game, seat.color)
}

pub fn Lobby.open(edit self, edit tx: Tx, client: ClientId, setup: Setup) {
  // The limit only ever refuses a game. That changes nothing, and no game is ended to make room.
  claim fails == ((old self).is_seated(client) or (old @rooms).size() == @max_games)
  claim if fails { identical(self, old self) }
  claim keeps_other_rooms(old self, self, old @last_game + 1)

  if @is_seated(client) { fail Mistake.already_seated }
  if @rooms.size() >= @max_games { fail Mistake.too_many_games }
  @last_game += 1
  @rooms.put(@last_game, Room { game: Game(setup) })
  @join(edit tx, client, @last_game)
}

pub fn Lobby.join(edit self, edit tx: Tx, client: ClientId, id: GameId) {
  claim if succeeds and is_gathering(self, id) { spares_others(old self, self, client) }
  claim before Lobby.give_key(_, _, receiver, _, _) { receiver == client }
  claim succeeds == (not (old self).is_seated(client) and is_gathering(old self, id))
  claim keeps_other_rooms(old self, self, id)

  if @is_seated(client) { fail Mistake.already_seated }
  edit room = @rooms.get_to_edit(id) else fail Mistake.no_such_game
  color = room.game.sit()
  room.members[color] = client
  news = "{color.name} joins {report.summary(id, room.game)}"

  seat = Seat { game: id, color }
  @clients.at_to_edit(client).seat = seat
  @tell(edit tx, client, "You are {color.name}.")
  @give_key(edit tx, client, id, color)
  if @rooms.at(id).game.stage is :gathering {
    // For the joiner it's a reply, which is never skipped.
    @tell(edit tx, client, report.with_status(news, @rooms.at(id).game))
    @tell_others_skippably(edit tx, seat, news)
  } else {
    @advance(edit tx, id, :gathering, news)
  }
}

// Nothing else gets a key's text from the keyring, so the code that writes news has none to leak.
fn Lobby.give_key(edit self, edit tx: Tx, client: ClientId, id: GameId, color: Color) {
  // It only goes to the client in that seat.
  proved require @clients.get(client)?.seat == Seat { game: id, color }
  claim every other: ClientId {
    other == client or identical(@clients.get(other), (old @clients).get(other))
  }

  key = @rooms.at_to_edit(id).keys.issue(color)
  @tell(edit tx, client, "If you're cut off, come back with: rejoin {id} {key}")
}

// `game` is none if the client didn't give a number.
pub fn Lobby.rejoin(edit self, edit tx: Tx, client: ClientId, game: GameId?, key: Str)
    fails Mistake {
  // Only a seat's own key gets it, and a refusal changes nothing.
  claim before Lobby.reseat(_, _, seated, seat) {
    seated == client
      and seat.game == game
      and (old @rooms).get(seat.game) is some(room)
      and room.keys.opens(seat.color, key)
  }

  claim if succeeds and @clients.get(client)?.seat is some(seat) {
    (old @rooms).get(seat.game) is some(room) and room.keys.opens(seat.color, key)
  }

  claim if fails { identical(self, old self) }

  if @is_seated(client) { fail Mistake.already_seated }
  id = game else fail Mistake.no_such_key
  if @archive.ending_for(id, key) is some(ending) {
    return @tell(edit tx, client, "Game {id} is over.\n{ending}")
  }

  color = @rooms.get(id)?.keys.owner_of(key) else fail Mistake.no_such_key
  @reseat(edit tx, client, Seat { game: id, color })
  @tell(edit tx, client, report.welcome_back(@rooms.at(id).game, color, @rooms.at(id).time_left()))
}

fn Lobby.reseat(edit self, edit tx: Tx, client: ClientId, seat: Seat) {
  edit room = @rooms.at_to_edit(seat.game)
  holder = room.members.get(seat.color)
  room.members[seat.color] = client
  @clients.at_to_edit(client).seat = seat

  // A dead connection may still look open.
  if holder is some(previous) {
    @clients.at_to_edit(previous).seat = none
    @tell(edit tx, previous, "Your seat was taken over by another connection.")
  } else {
    room.game.come_back(seat.color)
    @tell_others_skippably(edit tx, seat, "{seat.color.name} is back.")
  }
}

fn Lobby.cut_off(edit self, edit tx: Tx, seat: Seat) {
  @detach(seat)
  @rooms.at_to_edit(seat.game).game.cut_off(seat.color)
  @tell_others_skippably(edit tx, seat, "{seat.color.name} is cut off.")
}

// Parts a seat from its connection.
fn Lobby.detach(edit self, seat: Seat) {
  client = @rooms.at_to_edit(seat.game).members.swap_remove(seat.color)
    else panic("a seat belongs to a member")
  @clients.at_to_edit(client).seat = none
}

pub fn Lobby.leave(edit self, edit tx: Tx, client: ClientId) fails Mistake {
  @vacate(edit tx, @seat_of(client))
  @tell(edit tx, client, "You left the game.")
}

fn Lobby.vacate(edit self, edit tx: Tx, seat: Seat) {
  claim if is_gathering(old self, seat.game) {
    spares_others(old self, self, (old @rooms).get(seat.game)?.members.get(seat.color))
  }

  @detach(seat)
  edit room = @rooms.at_to_edit(seat.game)
  before = room.game.stage
  spec active_count = Color.all.count(color => game.is_active(room.game, color))
  room.game.leave(seat.color)
  prove if room.game.is_abandoned() { active_count <= 1 }
  room.keys.void(seat.color)

  news = "{seat.color.name} leaves."
  if before is :gathering and not room.game.is_abandoned() {
    @tell_others_skippably(edit tx, seat, news)
  } else {
    @advance(edit tx, seat.game, before, news)
  }
}

// A client only ever moves for its own color, and in its own game.
pub fn Lobby.make_move(edit self, edit tx: Tx, client: ClientId, move: Move) {
  claim before moves.make(_, color, _) { (old @clients).get(client)?.seat?.color == color }
  claim if (old @clients).get(client)?.seat is some(seat) {
    keeps_other_rooms(old self, self, seat.game)
  }

  // Only `undo` takes a domino away, and it gains nobody time.
  claim if succeeds and move is not :undo { keeps_all_dominoes(old self, self) }
  claim every id: GameId {
    if move is :undo and (old @rooms).get(id) is some(was) and @rooms.get(id) is some(now) {
      now.deadline == was.deadline
    }
  }

  seat = @seat_of(client)
  edit game = @rooms.at_to_edit(seat.game).game
  before = game.stage
  news = moves.make(edit game, seat.color, move)
  @advance(edit tx, seat.game, before, news)
}

// Every change that can move a game on from the stage `before` ends here. This closes a game that's
// abandoned, scores one that's over, or starts a new stage's clock. The players are told the news,
// and what comes next.
fn Lobby.advance(edit self, edit tx: Tx, id: GameId, before: Stage, news: Str) {
  claim keeps_other_rooms(old self, self, id)
  claim if @rooms.get(id) is some(now) {
    (old @rooms).get(id) is some(was)
      and identical(now.game, was.game)
      and if was.game.stage == before {
        now.deadline == was.deadline
      } else {
        last Clock.monotonic returned time and now.deadline == time + @move_time
      }
  }

  // A game is only closed once it's over, or everyone has left or lapsed.
  claim if (old @rooms).get(id) is some(was) {
    @rooms.has(id) == (was.game.stage is not :over and not was.game.is_abandoned())
  }

  game = @rooms.at(id).game
  if game.is_abandoned() { return @rooms.remove(id) }
  if replay.frames(game) is some(frames) {
    @tell_room(edit tx, id, news)
    return @finish(edit tx, id, frames)
  }

  lines = "{news}\n{report.update(game, before, @move_time)}"
  if game.stage != before {
    @rooms.at_to_edit(id).deadline = Clock.monotonic() + @move_time
  }

  @tell_room(edit tx, id, lines)
}

// Shows the collapse to a game's players, who are then free to join another, and keeps it for
// later.
fn Lobby.finish(edit self, edit tx: Tx, id: GameId, frames: [Frame]) {
  proved require @rooms.get(id)?.game.stage == :over

  // It goes by the clock, so it ends at the same time for a player who's behind in reading.
  start = Clock.monotonic()
  for frame in frames {
    @tell_room(edit tx, id, frame.lines, start + @tick * frame.tick)
  }

  for member in @rooms.at(id).members.values() { @clients.at_to_edit(member).seat = none }
  @archive.add(id, @rooms.at(id).keys, frames.map(frame => frame.lines).join("\n"))
  @rooms.remove(id)
}
