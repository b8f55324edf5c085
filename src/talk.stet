// Handles one connection: it sends what's in the client's outbox, and runs each line that it reads.
import net
import shared_state
import tasks
import server/listener
import ./command
import ./field
import ./game { Setup }
import ./lobby { ClientId, Shared, output_added }
import ./outbox { Message }

const max_line_size = 256
const random_seed_count = 1_000_000  // few enough digits to pass on to a friend
const lobby_idle_timeout = 30m
const rules: Str = embed "rules.txt"
const greeting = "Welcome to Dominoes Across the Dunes. Try: rules, help, games or new 2"

pub const options: listener.Options = listener.Options {
  idle_timeout: forever,  // It would count the time in a seat too, so next_line has its own.
  shutdown_timeout: 4s,
  files_per_connection: 0,
  memory_per_connection: 128 << 10,
  limits: tasks.Limits { cpu: :per_slice(10s), memory: 4 << 20 },
}

// However the connection ends, even in a panic, its Session is dropped, and that runs the cleanup.
unique type Session { client: ClientId } cleanup disconnect(client)

fn disconnect(client: ClientId) {
  // A player whom a shutdown cuts off keeps their seat, or the game would be decided without them.
  if listener.is_draining() { return }
  shared_state.change(Shared, (state, tx) => state.disconnect(edit tx, client))
}

fn tell(client: ClientId, lines: Str) {
  shared_state.change(Shared, (state, tx) => state.tell(edit tx, client, lines))
}

pub fn handle_connection(edit connection: listener.Connection, tick: Duration) {
  session = Session { client: shared_state.change(Shared, (state, _) => state.connect()) }
  tell(session.client, greeting)
  var is_too_long = false  // whether the start of the line that's arriving has been dropped
  loop {
    outbox = shared_state.change(Shared, (state, _) => state.take_output(session.client))
    for message in outbox.messages { deliver(edit connection, message, tick) }
    if outbox.is_last { return }

    // A long line is dropped as it arrives. `skip_line` would hold up news until it ended.
    input = next_line(edit connection, session.client) catch :too_long {
      connection.skip(connection.buffered().find_or_end('\n'))
      is_too_long = true
      continue
    }

    line = input else continue
    if replace(edit is_too_long, false) {
      tell(session.client, "error: that line is too long")
      continue
    }

    // People mistype, so a bad line doesn't close the connection.
    obey(session.client, line) catch e {
      message: Text = match e {
        command.Unreadable(reason) => reason.message
        lobby.Mistake(reason) => reason.message
        game.Refusal(reason) => reason.message
        field.Misfit(reason) => reason.message
      }

      tell(session.client, "error: {message}")
    }
  }
}

// No line is read during a pause, so a command that's typed during a collapse runs after it.
fn deliver(edit connection: listener.Connection, message: Message, tick: Duration) {
  if message.pause_ticks > 0 {
    connection.flush()

    // A shutdown ends this pause, and all later ones.
    _ = tasks.limit_waits(tick * message.pause_ticks, () => Signal.wait_for_term())
  }

  connection.send(message.text)
}

fn obey(client: ClientId, line: Str) {
  request = command.parse(line) else return
  shared_state.change(Shared, (state, tx) => match request {
    :help => state.tell(edit tx, client, command.help())
    :rules => state.tell(edit tx, client, rules.trim_end())
    :games => state.tell(edit tx, client, state.open_games())
    :new(player_count, turns, seed) => {
      setup = Setup { player_count, turns, seed: seed else Random.below(random_seed_count) }
      state.open(edit tx, client, setup)
    }
    :join(id) => state.join(edit tx, client, id)
    :stand(cell, piece) => state.make_move(edit tx, client, :stand(cell, piece))
    :pass => state.make_move(edit tx, client, :pass)
    :push(cell, toward) => state.make_move(edit tx, client, :push(cell, toward))
    :map => state.tell(edit tx, client, state.view(client))
    :leave => state.leave(edit tx, client)
    :quit => state.dismiss(client, "Goodbye.")
  })
}

// Returns none if the client has to be sent something first.
fn next_line(edit connection: listener.Connection, client: ClientId) -> Text? {
  // A player may wait a long time for the others. TCP keepalive drops one whose link has died.
  is_seated = shared_state.read(Shared, state => state.is_seated(client))
  patience = if is_seated { forever } else { lobby_idle_timeout }

  connection.mark_idle()  // A shutdown doesn't wait for a connection that is between commands.
  line = tasks.limit_waits(
    patience,
    () => connection.read_line_or(
      max_line_size,
      output_added.derive(client),
      () => shared_state.read(Shared, state => state.has_output(client)),
    ),
  )

  (try line).utf8_lossy()
}

// The listener calls this whenever a connection ends, unless handle_connection returned normally.
pub fn send_goodbye(socket: net.Conn, reason: listener.EndReason) {
  match reason {
    :full => _ = Net.write(socket, "error: the server is full\n")
    :draining => _ = Net.write(socket, "The server is shutting down. Goodbye.\n")
    :idle => _ = Net.write(socket, "You were silent for too long. Goodbye.\n")
    :too_long | :stopped(_) | :closed | :aborted => {}
  }
}
