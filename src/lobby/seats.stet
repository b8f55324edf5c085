// Listing and opening games, taking a seat, and giving it up.
part of lobby

const max_games_listed = 50

pub fn Lobby.is_seated(self, client: ClientId) -> Bool { @clients.at(client).seat is not none }

fn Lobby.seat_of(self, client: ClientId) -> Seat fails Mistake {
  @clients.at(client).seat else fail Mistake.not_seated
}

// Lists the newest games that need players, and counts the rest.
pub fn Lobby.open_games(self) -> Text {
  ids = @rooms.keys_where((_, room) => room.game.stage is :gathering).sorted()
  if ids.is_empty() { return "No game needs players. Start one with: new 2" }
  var lines = ids.last_items(max_games_listed).map(id => report.summary(id, @rooms.at(id).game))
  hidden_count = ids.size - lines.size
  if hidden_count > 0 { lines.push("Older games not shown: {hidden_count}.") }
  lines.join("\n")
}

pub fn Lobby.open(edit self, edit tx: Tx, client: ClientId, setup: Setup) {
  // The limit only ever refuses a game. That changes nothing, and no game is ended to make room.
  claim fails == ((old self).is_seated(client) or (old @rooms).size() == @max_games)
  claim if fails { identical(self, old self) }
  claim keeps_other_rooms(old self, self, old @last_game + 1)

  if @is_seated(client) { fail Mistake.already_seated }
  if @rooms.size() >= @max_games { fail Mistake.too_many_games }
  @last_game += 1
  @rooms.put(@last_game, Room { game: Game(setup) })
  @join(edit tx, client, @last_game)
}

pub fn Lobby.join(edit self, edit tx: Tx, client: ClientId, id: GameId) {
  claim if succeeds and is_gathering(self, id) { spares_others(old self, self, client) }
  claim before Lobby.give_key(_, _, receiver, _, _) { receiver == client }
  claim succeeds == (not (old self).is_seated(client) and is_gathering(old self, id))
  claim keeps_other_rooms(old self, self, id)

  if @is_seated(client) { fail Mistake.already_seated }
  edit room = @rooms.get_to_edit(id) else fail Mistake.no_such_game
  color = room.game.sit()
  room.members[color] = client
  news = "{color.name} joins {report.summary(id, room.game)}"

  seat = Seat { game: id, color }
  @clients.at_to_edit(client).seat = seat
  @tell(edit tx, client, "You are {color.name}.")
  @give_key(edit tx, client, id, color)
  if @rooms.at(id).game.stage is :gathering {
    // For the joiner it's a reply, which is never skipped.
    @tell(edit tx, client, report.with_status(news, @rooms.at(id).game))
    @tell_others_skippably(edit tx, seat, news)
  } else {
    @advance(edit tx, id, :gathering, news)
  }
}

pub fn Lobby.leave(edit self, edit tx: Tx, client: ClientId) fails Mistake {
  @vacate(edit tx, @seat_of(client))
  @tell(edit tx, client, "You left the game.")
}

fn Lobby.vacate(edit self, edit tx: Tx, seat: Seat) {
  claim if is_gathering(old self, seat.game) {
    spares_others(old self, self, (old @rooms).get(seat.game)?.members.get(seat.color))
  }

  @detach(seat)
  edit room = @rooms.at_to_edit(seat.game)
  before = room.game.stage
  spec active_count = Color.all.count(color => game.is_active(room.game, color))
  room.game.leave(seat.color)
  prove if room.game.is_abandoned() { active_count <= 1 }
  room.keys.void(seat.color)

  news = "{seat.color.name} leaves."
  if before is :gathering and not room.game.is_abandoned() {
    @tell_others_skippably(edit tx, seat, news)
  } else {
    @advance(edit tx, seat.game, before, news)
  }
}

// Parts a seat from its connection.
fn Lobby.detach(edit self, seat: Seat) {
  claim spares_others(old self, self, (old @rooms).get(seat.game)?.members.get(seat.color))

  client = @rooms.at_to_edit(seat.game).members.swap_remove(seat.color)
    else panic("a seat belongs to a member")
  @clients.at_to_edit(client).seat = none
}
