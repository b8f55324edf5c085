// The terms that the lobby's claims use. Nothing here runs. Keep it apart from the code, so that
// one slip can't change both.
part of lobby

// No game loses a domino from a turn that has ended.
spec fn keeps_all_final_pieces(before: Lobby, after: Lobby) -> Bool {
  every id in 1..=before.last_game {
    if before.rooms.get(id) is some(was) and after.rooms.get(id) is some(now) {
      game.keeps_final_pieces(was.game, now.game)
    }
  }
}

// No game loses a domino, even from the turn that's being taken.
spec fn keeps_all_dominoes(before: Lobby, after: Lobby) -> Bool {
  every id in 1..=before.last_game {
    if before.rooms.get(id) is some(was) and after.rooms.get(id) is some(now) {
      field.keeps_dominoes(was.game.field, now.game.field)
    }
  }
}

// Each turn has one clock, and so do the pushes, and nothing restarts or stops it.
spec fn keeps_running_clocks(before: Lobby, after: Lobby) -> Bool {
  every id in 1..=before.last_game {
    if before.rooms.get(id) is some(was) and after.rooms.get(id) is some(now) {
      now.game.stage != was.game.stage or now.deadline == was.deadline
    }
  }
}

// While a game has two players who haven't lapsed, it isn't closed before the time to push.
spec fn closes_no_game_early(before: Lobby, after: Lobby) -> Bool {
  every id in 1..=before.last_game {
    if before.rooms.get(id) is some(was) and not after.rooms.has(id) {
      was.game.stage is :pushing | :over
        or Color.all.count(color => game.is_active(was.game, color)) <= 1
    }
  }
}

spec fn keeps_other_rooms(before: Lobby, after: Lobby, id: GameId) -> Bool {
  every other: GameId {
    other == id or identical(after.rooms.get(other), before.rooms.get(other))
  }
}

// Everyone else keeps their seat, and none of them is marked to be disconnected.
spec fn spares_others(before: Lobby, after: Lobby, actor: ClientId?) -> Bool {
  every other: ClientId {
    if other != actor and before.clients.get(other) is some(was) {
      after.clients.get(other) is some(now)
        and now.seat == was.seat
        and now.outbox.closed_by == was.outbox.closed_by
    }
  }
}

spec fn is_gathering(lobby: Lobby, id: GameId) -> Bool {
  lobby.rooms.get(id)?.game.stage == :gathering
}
