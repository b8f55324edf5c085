// Making moves, and what follows from them: the next stage, or the end of the game.
part of lobby

pub fn Lobby.view(self, client: ClientId) -> Text fails Mistake {
  seat = @seat_of(client)
  report.view(@rooms.at(seat.game).game, seat.color)
}

// A client only ever moves for its own color, and in its own game.
pub fn Lobby.make_move(edit self, edit tx: Tx, client: ClientId, move: Move) {
  claim before moves.make(_, color, _) { (old @clients).get(client)?.seat?.color == color }
  claim if (old @clients).get(client)?.seat is some(seat) {
    keeps_other_rooms(old self, self, seat.game)
  }

  // Only `undo` takes a domino away, and it gains nobody time.
  claim if succeeds and move is not :undo { keeps_all_dominoes(old self, self) }
  claim every id: GameId {
    if move is :undo and (old @rooms).get(id) is some(was) and @rooms.get(id) is some(now) {
      now.deadline == was.deadline
    }
  }

  seat = @seat_of(client)
  edit game = @rooms.at_to_edit(seat.game).game
  before = game.stage
  news = moves.make(edit game, seat.color, move)
  @advance(edit tx, seat.game, before, news)
}

// Every change that can move a game on from the stage `before` ends here. This closes a game that's
// abandoned, scores one that's over, or starts a new stage's clock. The players are told the news,
// and what comes next.
fn Lobby.advance(edit self, edit tx: Tx, id: GameId, before: Stage, news: Str) {
  claim keeps_other_rooms(old self, self, id)
  claim if @rooms.get(id) is some(now) {
    (old @rooms).get(id) is some(was)
      and identical(now.game, was.game)
      and if was.game.stage == before {
        now.deadline == was.deadline
      } else {
        last Clock.monotonic returned time and now.deadline == time + @move_time
      }
  }

  // A game is only closed once it's over, or everyone has left or lapsed.
  claim if (old @rooms).get(id) is some(was) {
    @rooms.has(id) == (was.game.stage is not :over and not was.game.is_abandoned())
  }

  game = @rooms.at(id).game
  if game.is_abandoned() { return @rooms.remove(id) }
  if replay.frames(game) is some(frames) {
    @tell_room(edit tx, id, news)
    return @finish(edit tx, id, frames)
  }

  lines = "{news}\n{report.update(game, before, @move_time)}"
  if game.stage != before {
    @rooms.at_to_edit(id).deadline = Clock.monotonic() + @move_time
  }

  @tell_room(edit tx, id, lines)
}

// Shows the collapse to a game's players, who are then free to join another, and keeps it for
// later.
fn Lobby.finish(edit self, edit tx: Tx, id: GameId, frames: [Frame]) {
  proved require @rooms.get(id)?.game.stage == :over

  // It goes by the clock, so it ends at the same time for a player who's behind in reading.
  start = Clock.monotonic()
  for frame in frames {
    @tell_room(edit tx, id, frame.lines, start + @tick * frame.tick)
  }

  for member in @rooms.at(id).members.values() { @clients.at_to_edit(member).seat = none }
  @archive.add(id, @rooms.at(id).keys, frames.map(frame => frame.lines).join("\n"))
  @rooms.remove(id)
}
