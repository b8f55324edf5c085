// The state that all connections share. A change runs on a draft, so if it fails or panics, the
// state stays as it was and the other connections carry on.
import shared_state { SharedState, Table, Tx, Visitor }
import tasks
import ./outbox { Outbox }

pub const output_added = tasks.Notify.new()  // Each client waits on one derived from its id.

pub shared port Shared = SharedState<Lobby>

pub type ClientId = Int
data Client { outbox: Outbox = Outbox() }

pub type Lobby { clients: Table<ClientId, Client> = Table(), last_client: ClientId = 0 }

fn Lobby.visit_tables(edit self, edit visitor: Visitor) { @clients.visit(edit visitor) }

pub fn new() -> SharedState<Lobby> { shared_state.new(Lobby {}, Lobby.visit_tables) }

pub fn Lobby.connect(edit self) -> ClientId {
  @last_client += 1
  @clients.put(@last_client, Client {})
  @last_client
}

pub fn Lobby.disconnect(edit self, client: ClientId) { @clients.remove(client) }

pub fn Lobby.has_output(self, client: ClientId) -> Bool {
  not @clients.at(client).outbox.is_empty()
}

pub fn Lobby.take_output(edit self, client: ClientId) -> Outbox {
  replace(edit @clients.at_to_edit(client).outbox, Outbox())
}

pub fn Lobby.tell(edit self, edit tx: Tx, client: ClientId, lines: Str) {
  @clients.at_to_edit(client).outbox.add(lines)
  tx.wake_all(output_added.derive(client))
}
