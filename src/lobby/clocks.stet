// Finds the games whose time is up, and moves them on. `advance` starts their clocks.
part of lobby

// Runs until a shutdown begins, so that a silent player can't hold up a game.
pub fn enforce_deadlines() {
  // A game is judged late by a time that has really come.
  claim before Lobby.move_on_if_late(_, _, _, time) { Clock.monotonic returned time }

  while tasks.sleep(1s) is :woke and not listener.is_draining() {
    now = Clock.monotonic()
    late =
      shared_state.read(Shared, state => state.rooms.keys_where((_, room) => room.is_late(now)))
    for id in late {
      tasks.isolated(() => {
        shared_state.change(Shared, (state, tx) => state.move_on_if_late(edit tx, id, now))
      }) catch why {
        Log.line("game {id} couldn't move on: {why}")
      }
    }
  }
}

// A player may have moved, or the game may have ended, since it was found to be late.
fn Lobby.move_on_if_late(edit self, edit tx: Tx, id: GameId, now: MonotonicTime) {
  // Nobody loses a turn or a push before their time is up.
  claim if (old @rooms).get(id) is some(was) and was.deadline is some(end) and now < end {
    identical(@rooms.get(id), was)
  }

  edit room = @rooms.get_to_edit(id) else return
  if not room.is_late(now) { return }

  before = room.game.stage
  news = "Time is up for {report.awaited(room.game)}."
  room.game.stop_waiting()
  @advance(edit tx, id, before, news)
}

fn Room.is_late(self, now: MonotonicTime) -> Bool { @deadline is some(end) and end <= now }

// The clocks are only looked at once a second, so the deadline may have passed.
fn Room.time_left(self) -> Duration? { max((try @deadline) - Clock.monotonic(), 0s) }
