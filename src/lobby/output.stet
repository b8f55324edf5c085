// Puts replies and news in the clients' outboxes.
part of lobby

pub const output_added = tasks.Notify.new()  // Each client waits on one derived from its id.

pub fn Lobby.outbox(self, client: ClientId) -> read Outbox { @clients.at(client).outbox }

pub fn Lobby.has_heard_of_others(self, client: ClientId) -> Bool {
  @clients.at(client).has_heard_of_others
}

pub fn Lobby.take_output(edit self, client: ClientId) -> Outbox {
  replace(edit @clients.at_to_edit(client).outbox, Outbox())
}

pub fn Lobby.tell(
  edit self,
  edit tx: Tx,
  client: ClientId,
  lines: Str,
  due: MonotonicTime? = none,
) {
  @clients.at_to_edit(client).outbox.add(lines, due)
  tx.wake_all(output_added.derive(client))
}

fn Lobby.tell_room(edit self, edit tx: Tx, id: GameId, lines: Str, due: MonotonicTime? = none) {
  for member in @rooms.at(id).members.values() { @tell(edit tx, member, lines, due) }
}

// Tells the rest of a room that this seat's player has come or gone, which is the only news that
// can be skipped. There's no end to how often someone can join and leave a game that hasn't begun,
// or drop out of one that has and return.
fn Lobby.tell_others_skippably(edit self, edit tx: Tx, seat: Seat, news: Str) {
  claim spares_others(old self, self, none)

  lines = report.with_status(news, @rooms.at(seat.game).game)
  for color, member in copy @rooms.at(seat.game).members {
    // Skippable news never counts toward the limit that would disconnect a member.
    invariant spares_others(old self, self, none)

    if color == seat.color { continue }
    edit hearer = @clients.at_to_edit(member)
    hearer.outbox.add_skippable(lines)
    hearer.has_heard_of_others = true
    tx.wake_all(output_added.derive(member))
  }
}
