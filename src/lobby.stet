// The state that all connections share: the clients, and the games that they sit in. A change runs
// on a draft, so if it fails or panics, the state stays as it was and nobody is told anything.
import shared_state { SharedState, Table, Tx, Visitor }
import tasks
import server/listener
import ./archive { Archive }
import ./field { Color }
import ./game { Game, Setup, Stage }
import ./keys { Keyring }
import ./moves { Move }
import ./outbox { Outbox }
import ./replay { Frame }
import ./report

const max_games_listed = 50

pub const output_added = tasks.Notify.new()  // Each client waits on one derived from its id.

pub shared port Shared = SharedState<Lobby>

pub type ClientId = Int
pub type GameId = Int
pub type GameLimit = Int where it >= 1, "has to be at least 1"

data Seat { game: GameId, color: Color }

data Client {
  outbox: Outbox = Outbox(),
  seat: Seat? = none,
  has_heard_of_others: Bool = false,  // whether it has ever had news of coming and going
}

// A room whose game has begun can outlast its clients, but only until its clocks run out.
data Room {
  game: Game,
  members: Map<Color, ClientId> = Map(),  // the players who are connected
  keys: Keyring = Keyring(),
  deadline: MonotonicTime? = none,  // when the turn, or the time to push, runs out
}

pub table Mistake | message: Str {
  already_seated  | "you're already in a game"
  not_seated      | "you aren't in a game (try: games, join or new)"
  no_such_game    | "there's no such game"
  no_such_key     | "no seat has that key"
  too_many_games  | "the server has too many games"
}

pub type Lobby {
  tick: Duration,
  move_time: Duration,
  max_games: GameLimit,
  clients: Table<ClientId, Client> = Table(),
  rooms: Table<GameId, Room> = Table(),
  archive: Archive = Archive(),
  last_client: ClientId = 0,
  last_game: GameId = 0,
}
  // The server never holds more games than its limit.
  claim @rooms.size() <= @max_games
  claim every method { @max_games == old @max_games }

  claim every method except [visit_tables, advance] {
    if succeeds {
      keeps_all_final_pieces(old self, self)
        and keeps_running_clocks(old self, self)
        and closes_no_game_early(old self, self)
    }
  }

  claim every method except [visit_tables, advance, make_move] {
    if succeeds { keeps_all_dominoes(old self, self) }
  }

  // Each stage's clock is set to the whole move time as that stage begins.
  claim every method { @move_time == old @move_time }
  claim every method except [visit_tables, advance] {
    every id in 1..=old @last_game {
      if succeeds
          and (old @rooms).get(id) is some(was)
          and @rooms.get(id) is some(now)
          and now.game.stage != was.game.stage {
        last Clock.monotonic returned time and now.deadline == time + @move_time
      }
    }
  }

// No game loses a domino from a turn that has ended.
spec fn keeps_all_final_pieces(before: Lobby, after: Lobby) -> Bool {
  every id in 1..=before.last_game {
    if before.rooms.get(id) is some(was) and after.rooms.get(id) is some(now) {
      game.keeps_final_pieces(was.game, now.game)
    }
  }
}

// Each turn has one clock, and so do the pushes, and nothing restarts or stops it.
spec fn keeps_running_clocks(before: Lobby, after: Lobby) -> Bool {
  every id in 1..=before.last_game {
    if before.rooms.get(id) is some(was) and after.rooms.get(id) is some(now) {
      now.game.stage != was.game.stage or now.deadline == was.deadline
    }
  }
}

// No game loses a domino, even from the turn that's being taken.
spec fn keeps_all_dominoes(before: Lobby, after: Lobby) -> Bool {
  every id in 1..=before.last_game {
    if before.rooms.get(id) is some(was) and after.rooms.get(id) is some(now) {
      field.keeps_dominoes(was.game.field, now.game.field)
    }
  }
}

// While a game has two players who haven't lapsed, it isn't closed before the time to push.
spec fn closes_no_game_early(before: Lobby, after: Lobby) -> Bool {
  every id in 1..=before.last_game {
    if before.rooms.get(id) is some(was) and not after.rooms.has(id) {
      was.game.stage is :pushing | :over
        or Color.all.count(color => game.is_active(was.game, color)) <= 1
    }
  }
}

spec fn keeps_other_rooms(before: Lobby, after: Lobby, id: GameId) -> Bool {
  every other: GameId {
    other == id or identical(after.rooms.get(other), before.rooms.get(other))
  }
}

// Everyone else keeps their seat, and none of them is marked to be disconnected.
spec fn spares_others(before: Lobby, after: Lobby, actor: ClientId?) -> Bool {
  every other: ClientId {
    if other != actor and before.clients.get(other) is some(was) {
      after.clients.get(other) is some(now)
        and now.seat == was.seat
        and now.outbox.closed_by == was.outbox.closed_by
    }
  }
}

spec fn is_gathering(lobby: Lobby, id: GameId) -> Bool {
  lobby.rooms.get(id)?.game.stage == :gathering
}

fn Lobby.visit_tables(edit self, edit visitor: Visitor) {
  @clients.visit(edit visitor)
  @rooms.visit(edit visitor)
  @archive.visit_tables(edit visitor)
}

pub fn new(tick: Duration, move_time: Duration, max_games: GameLimit) -> SharedState<Lobby> {
  shared_state.new(Lobby { tick, move_time, max_games }, Lobby.visit_tables)
}

pub fn Lobby.connect(edit self) -> ClientId {
  @last_client += 1
  @clients.put(@last_client, Client {})
  @last_client
}

// A cleanup calls this, and may do so twice.
pub fn Lobby.disconnect(edit self, edit tx: Tx, client: ClientId) {
  if @clients.get(client)?.seat is some(seat) {
    if @rooms.at(seat.game).game.stage is :gathering {
      @vacate(edit tx, seat)
    } else {
      @cut_off(edit tx, seat)
    }
  }

  @clients.remove(client)
}

pub fn Lobby.outbox(self, client: ClientId) -> read Outbox { @clients.at(client).outbox }

pub fn Lobby.has_heard_of_others(self, client: ClientId) -> Bool {
  @clients.at(client).has_heard_of_others
}

pub fn Lobby.take_output(edit self, client: ClientId) -> Outbox {
  replace(edit @clients.at_to_edit(client).outbox, Outbox())
}

pub fn Lobby.tell(
  edit self,
  edit tx: Tx,
  client: ClientId,
  lines: Str,
  due: MonotonicTime? = none,
) {
  @clients.at_to_edit(client).outbox.add(lines, due)
  tx.wake_all(output_added.derive(client))
}

// The client's own task calls this, and ends the connection once it has sent the farewell.
pub fn Lobby.quit(edit self, edit tx: Tx, client: ClientId) {
  if @clients.at(client).seat is some(seat) { @vacate(edit tx, seat) }
  @clients.at_to_edit(client).outbox.close(:quit)
}

fn Lobby.tell_room(edit self, edit tx: Tx, id: GameId, lines: Str, due: MonotonicTime? = none) {
  for member in @rooms.at(id).members.values() { @tell(edit tx, member, lines, due) }
}

pub fn Lobby.is_seated(self, client: ClientId) -> Bool { @clients.at(client).seat is not none }

fn Lobby.seat_of(self, client: ClientId) -> Seat fails Mistake {
  @clients.at(client).seat else fail Mistake.not_seated
}

// Lists the newest games that need players, and counts the rest.
pub fn Lobby.open_games(self) -> Text {
  ids = @rooms.keys_where((_, room) => room.game.stage is :gathering).sorted()
  if ids.is_empty() { return "No game needs players. Start one with: new 2" }
  var lines = ids.last_items(max_games_listed).map(id => report.summary(id, @rooms.at(id).game))
  hidden_count = ids.size - lines.size
  if hidden_count > 0 { lines.push("Older games not shown: {hidden_count}.") }
  lines.join("\n")
}

pub fn Lobby.view(self, client: ClientId) -> Text fails Mistake {
  seat = @seat_of(client)
  report.view(@rooms.at(seat.game).game, seat.color)
}

pub fn Lobby.open(edit self, edit tx: Tx, client: ClientId, setup: Setup) {
  // The limit only ever refuses a game. That changes nothing, and no game is ended to make room.
  claim fails == ((old self).is_seated(client) or (old @rooms).size() == @max_games)
  claim if fails { identical(self, old self) }
  claim keeps_other_rooms(old self, self, old @last_game + 1)

  if @is_seated(client) { fail Mistake.already_seated }
  if @rooms.size() >= @max_games { fail Mistake.too_many_games }
  @last_game += 1
  @rooms.put(@last_game, Room { game: Game(setup) })
  @join(edit tx, client, @last_game)
}

pub fn Lobby.join(edit self, edit tx: Tx, client: ClientId, id: GameId) {
  claim if succeeds and is_gathering(self, id) { spares_others(old self, self, client) }
  claim before Lobby.give_key(_, _, receiver, _, _) { receiver == client }
  claim succeeds == (not (old self).is_seated(client) and is_gathering(old self, id))
  claim keeps_other_rooms(old self, self, id)

  if @is_seated(client) { fail Mistake.already_seated }
  edit room = @rooms.get_to_edit(id) else fail Mistake.no_such_game
  color = room.game.sit()
  room.members[color] = client
  news = "{color.name} joins {report.summary(id, room.game)}"

  seat = Seat { game: id, color }
  @clients.at_to_edit(client).seat = seat
  @tell(edit tx, client, "You are {color.name}.")
  @give_key(edit tx, client, id, color)
  if @rooms.at(id).game.stage is :gathering {
    // For the joiner it's a reply, which is never skipped.
    @tell(edit tx, client, report.with_status(news, @rooms.at(id).game))
    @tell_others_skippably(edit tx, seat, news)
  } else {
    @advance(edit tx, id, :gathering, news)
  }
}

// Nothing else gets a key's text from the keyring, so the code that writes news has none to leak.
fn Lobby.give_key(edit self, edit tx: Tx, client: ClientId, id: GameId, color: Color) {
  // It only goes to the client in that seat.
  proved require @clients.get(client)?.seat == Seat { game: id, color }
  claim every other: ClientId {
    other == client or identical(@clients.get(other), (old @clients).get(other))
  }

  key = @rooms.at_to_edit(id).keys.issue(color)
  @tell(edit tx, client, "If you're cut off, come back with: rejoin {id} {key}")
}

// `game` is none if the client didn't give a number.
pub fn Lobby.rejoin(edit self, edit tx: Tx, client: ClientId, game: GameId?, key: Str)
    fails Mistake {
  // Only a seat's own key gets it, and a refusal changes nothing.
  claim before Lobby.reseat(_, _, seated, seat) {
    seated == client
      and seat.game == game
      and (old @rooms).get(seat.game) is some(room)
      and room.keys.opens(seat.color, key)
  }

  claim if succeeds and @clients.get(client)?.seat is some(seat) {
    (old @rooms).get(seat.game) is some(room) and room.keys.opens(seat.color, key)
  }

  claim if fails { identical(self, old self) }

  if @is_seated(client) { fail Mistake.already_seated }
  id = game else fail Mistake.no_such_key
  if @archive.ending_for(id, key) is some(ending) {
    return @tell(edit tx, client, "Game {id} is over.\n{ending}")
  }

  color = @rooms.get(id)?.keys.owner_of(key) else fail Mistake.no_such_key
  @reseat(edit tx, client, Seat { game: id, color })
  @tell(edit tx, client, report.welcome_back(@rooms.at(id).game, color, @rooms.at(id).time_left()))
}

fn Lobby.reseat(edit self, edit tx: Tx, client: ClientId, seat: Seat) {
  edit room = @rooms.at_to_edit(seat.game)
  holder = room.members.get(seat.color)
  room.members[seat.color] = client
  @clients.at_to_edit(client).seat = seat

  // A dead connection may still look open.
  if holder is some(previous) {
    @clients.at_to_edit(previous).seat = none
    @tell(edit tx, previous, "Your seat was taken over by another connection.")
  } else {
    room.game.come_back(seat.color)
    @tell_others_skippably(edit tx, seat, "{seat.color.name} is back.")
  }
}

fn Lobby.cut_off(edit self, edit tx: Tx, seat: Seat) {
  @detach(seat)
  @rooms.at_to_edit(seat.game).game.cut_off(seat.color)
  @tell_others_skippably(edit tx, seat, "{seat.color.name} is cut off.")
}

// Tells the rest of a room that this seat's player has come or gone, which is the only news that
// can be skipped. There's no end to how often someone can join and leave a game that hasn't begun,
// or drop out of one that has and return.
fn Lobby.tell_others_skippably(edit self, edit tx: Tx, seat: Seat, news: Str) {
  claim spares_others(old self, self, none)

  lines = report.with_status(news, @rooms.at(seat.game).game)
  for color, member in copy @rooms.at(seat.game).members {
    // Skippable news never counts toward the limit that would disconnect a member.
    invariant spares_others(old self, self, none)

    if color == seat.color { continue }
    edit hearer = @clients.at_to_edit(member)
    hearer.outbox.add_skippable(lines)
    hearer.has_heard_of_others = true
    tx.wake_all(output_added.derive(member))
  }
}

// Parts a seat from its connection.
fn Lobby.detach(edit self, seat: Seat) {
  client = @rooms.at_to_edit(seat.game).members.swap_remove(seat.color)
    else panic("a seat belongs to a member")
  @clients.at_to_edit(client).seat = none
}

pub fn Lobby.leave(edit self, edit tx: Tx, client: ClientId) fails Mistake {
  @vacate(edit tx, @seat_of(client))
  @tell(edit tx, client, "You left the game.")
}

fn Lobby.vacate(edit self, edit tx: Tx, seat: Seat) {
  claim if is_gathering(old self, seat.game) {
    spares_others(old self, self, (old @rooms).get(seat.game)?.members.get(seat.color))
  }

  @detach(seat)
  edit room = @rooms.at_to_edit(seat.game)
  before = room.game.stage
  spec active_count = Color.all.count(color => game.is_active(room.game, color))
  room.game.leave(seat.color)
  prove if room.game.is_abandoned() { active_count <= 1 }
  room.keys.void(seat.color)

  news = "{seat.color.name} leaves."
  if before is :gathering and not room.game.is_abandoned() {
    @tell_others_skippably(edit tx, seat, news)
  } else {
    @advance(edit tx, seat.game, before, news)
  }
}

// A client only ever moves for its own color, and in its own game.
pub fn Lobby.make_move(edit self, edit tx: Tx, client: ClientId, move: Move) {
  claim before moves.make(_, color, _) { (old @clients).get(client)?.seat?.color == color }
  claim if (old @clients).get(client)?.seat is some(seat) {
    keeps_other_rooms(old self, self, seat.game)
  }

  // Only `undo` takes a domino away, and it gains nobody time.
  claim if succeeds and move is not :undo { keeps_all_dominoes(old self, self) }
  claim every id: GameId {
    if move is :undo and (old @rooms).get(id) is some(was) and @rooms.get(id) is some(now) {
      now.deadline == was.deadline
    }
  }

  seat = @seat_of(client)
  edit game = @rooms.at_to_edit(seat.game).game
  before = game.stage
  news = moves.make(edit game, seat.color, move)
  @advance(edit tx, seat.game, before, news)
}

// Runs until a shutdown begins, so that a silent player can't hold up a game.
pub fn enforce_deadlines() {
  // A game is judged late by a time that has really come.
  claim before Lobby.move_on_if_late(_, _, _, time) { Clock.monotonic returned time }

  while tasks.sleep(1s) is :woke and not listener.is_draining() {
    now = Clock.monotonic()
    late =
      shared_state.read(Shared, state => state.rooms.keys_where((_, room) => room.is_late(now)))
    for id in late {
      tasks.isolated(() => {
        shared_state.change(Shared, (state, tx) => state.move_on_if_late(edit tx, id, now))
      }) catch why {
        Log.line("game {id} couldn't move on: {why}")
      }
    }
  }
}

fn Room.is_late(self, now: MonotonicTime) -> Bool { @deadline is some(end) and end <= now }

// The clocks are only looked at once a second, so the deadline may have passed.
fn Room.time_left(self) -> Duration? { max((try @deadline) - Clock.monotonic(), 0s) }

// A player may have moved, or the game may have ended, since it was found to be late.
fn Lobby.move_on_if_late(edit self, edit tx: Tx, id: GameId, now: MonotonicTime) {
  // Nobody loses a turn or a push before their time is up.
  claim if (old @rooms).get(id) is some(was) and was.deadline is some(end) and now < end {
    identical(@rooms.get(id), was)
  }

  edit room = @rooms.get_to_edit(id) else return
  if not room.is_late(now) { return }

  before = room.game.stage
  news = "Time is up for {report.awaited(room.game)}."
  room.game.stop_waiting()
  @advance(edit tx, id, before, news)
}

// Every change that can move a game on from the stage `before` ends here. This closes a game that's
// abandoned, scores one that's over, or starts a new stage's clock. The players are told the news,
// and what comes next.
fn Lobby.advance(edit self, edit tx: Tx, id: GameId, before: Stage, news: Str) {
  claim keeps_other_rooms(old self, self, id)
  claim if @rooms.get(id) is some(now) {
    (old @rooms).get(id) is some(was)
      and identical(now.game, was.game)
      and if was.game.stage == before {
        now.deadline == was.deadline
      } else {
        last Clock.monotonic returned time and now.deadline == time + @move_time
      }
  }

  // A game is only closed once it's over, or everyone has left or lapsed.
  claim if (old @rooms).get(id) is some(was) {
    @rooms.has(id) == (was.game.stage is not :over and not was.game.is_abandoned())
  }

  game = @rooms.at(id).game
  if game.is_abandoned() { return @rooms.remove(id) }
  if replay.frames(game) is some(frames) {
    @tell_room(edit tx, id, news)
    return @finish(edit tx, id, frames)
  }

  lines = "{news}\n{report.update(game, before, @move_time)}"
  if game.stage != before {
    @rooms.at_to_edit(id).deadline = Clock.monotonic() + @move_time
  }

  @tell_room(edit tx, id, lines)
}

// Shows the collapse to a game's players, who are then free to join another, and keeps it for
// later.
fn Lobby.finish(edit self, edit tx: Tx, id: GameId, frames: [Frame]) {
  proved require @rooms.get(id)?.game.stage == :over

  // It goes by the clock, so it ends at the same time for a player who's behind in reading.
  start = Clock.monotonic()
  for frame in frames {
    @tell_room(edit tx, id, frame.lines, start + @tick * frame.tick)
  }

  for member in @rooms.at(id).members.values() { @clients.at_to_edit(member).seat = none }
  @archive.add(id, @rooms.at(id).keys, frames.map(frame => frame.lines).join("\n"))
  @rooms.remove(id)
}
