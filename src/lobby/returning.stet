// Giving a seat its key, being cut off, and coming back with that key.
part of lobby

// Nothing else gets a key's text from the keyring, so the code that writes news has none to leak.
fn Lobby.give_key(edit self, edit tx: Tx, client: ClientId, id: GameId, color: Color) {
  // It only goes to the client in that seat.
  proved require @clients.get(client)?.seat == Seat { game: id, color }
  claim every other: ClientId {
    other == client or identical(@clients.get(other), (old @clients).get(other))
  }

  key = @rooms.at_to_edit(id).keys.issue(color)
  @tell(edit tx, client, "If you're cut off, come back with: rejoin {id} {key}")
}

fn Lobby.cut_off(edit self, edit tx: Tx, seat: Seat) {
  // Being cut off moves no game on.
  claim every id: GameId {
    @rooms.get(id)?.game.stage == (old @rooms).get(id)?.game.stage
  }

  @detach(seat)
  @rooms.at_to_edit(seat.game).game.cut_off(seat.color)
  @tell_others_skippably(edit tx, seat, "{seat.color.name} is cut off.")
}

// `game` is none if the client didn't give a number.
pub fn Lobby.rejoin(edit self, edit tx: Tx, client: ClientId, game: GameId?, key: Str)
    fails Mistake {
  // Only a seat's own key gets it, and a refusal changes nothing.
  claim before Lobby.reseat(_, _, seated, seat) {
    seated == client
      and seat.game == game
      and (old @rooms).get(seat.game) is some(room)
      and room.keys.opens(seat.color, key)
  }

  claim if succeeds and @clients.get(client)?.seat is some(seat) {
    (old @rooms).get(seat.game) is some(room) and room.keys.opens(seat.color, key)
  }

  claim if fails { identical(self, old self) }

  if @is_seated(client) { fail Mistake.already_seated }
  id = game else fail Mistake.no_such_key
  if @archive.ending_for(id, key) is some(ending) {
    return @tell(edit tx, client, "Game {id} is over.\n{ending}")
  }

  color = @rooms.get(id)?.keys.owner_of(key) else fail Mistake.no_such_key
  @reseat(edit tx, client, Seat { game: id, color })
  @tell(edit tx, client, report.welcome_back(@rooms.at(id).game, color, @rooms.at(id).time_left()))
}

fn Lobby.reseat(edit self, edit tx: Tx, client: ClientId, seat: Seat) {
  edit room = @rooms.at_to_edit(seat.game)
  holder = room.members.get(seat.color)
  room.members[seat.color] = client
  @clients.at_to_edit(client).seat = seat

  // A dead connection may still look open.
  if holder is some(previous) {
    @clients.at_to_edit(previous).seat = none
    @tell(edit tx, previous, "Your seat was taken over by another connection.")
  } else {
    room.game.come_back(seat.color)
    @tell_others_skippably(edit tx, seat, "{seat.color.name} is back.")
  }
}
