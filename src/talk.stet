// Handles one connection: it sends what's in the client's outbox, and runs each line that it reads.
import net
import shared_state
import tasks
import server/listener
import ./lobby { ClientId, Shared, output_added }

const max_line_size = 256
const greeting = "Welcome to Dominoes Across the Dunes."

pub const options: listener.Options = listener.Options {
  idle_timeout: 30m,
  shutdown_timeout: 4s,
  files_per_connection: 0,
  memory_per_connection: 128 << 10,
  limits: tasks.Limits { cpu: :per_slice(10s), memory: 4 << 20 },
}

// However the connection ends, even in a panic, its Session is dropped, and that runs the cleanup.
unique type Session { client: ClientId } cleanup disconnect(client)

fn disconnect(client: ClientId) {
  shared_state.change(Shared, (state, _) => state.disconnect(client))
}

fn tell(client: ClientId, lines: Str) {
  shared_state.change(Shared, (state, tx) => state.tell(edit tx, client, lines))
}

pub fn handle_connection(edit connection: listener.Connection) {
  session = Session { client: shared_state.change(Shared, (state, _) => state.connect()) }
  tell(session.client, greeting)
  loop {
    outbox = shared_state.change(Shared, (state, _) => state.take_output(session.client))
    connection.send(outbox.text)
    if outbox.is_last { return }

    line = next_line(edit connection, session.client) else continue
    if line == "quit" { return connection.send("Goodbye.\n") }

    // People mistype, so a bad line doesn't close the connection.
    tell(session.client, "error: unknown command")
  }
}

// Returns none if the client has to be sent something first.
fn next_line(edit connection: listener.Connection, client: ClientId) -> Text? {
  connection.mark_idle()  // A shutdown doesn't wait for a connection that is between commands.
  line = connection.read_line_or(
    max_line_size,
    output_added.derive(client),
    () => shared_state.read(Shared, state => state.has_output(client)),
  ) catch :too_long {
    connection.skip_line()
    tell(client, "error: that line is too long")
    return none
  }

  (try line).utf8_lossy()
}

// The listener calls this whenever a connection ends, unless handle_connection returned normally.
pub fn send_goodbye(socket: net.Conn, reason: listener.EndReason) {
  match reason {
    :full => _ = Net.write(socket, "error: the server is full\n")
    :draining => _ = Net.write(socket, "The server is shutting down. Goodbye.\n")
    :idle => _ = Net.write(socket, "You were silent for too long. Goodbye.\n")
    :too_long | :stopped(_) | :closed | :aborted => {}
  }
}
