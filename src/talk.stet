// Handles one connection: it sends what's in the client's outbox, and runs each line that it reads.
import net
import shared_state
import tasks
import server/listener
import ./command
import ./field
import ./game { Setup }
import ./lobby { ClientId, Shared, output_added }

const max_line_size = 256
const random_seed_count = 1_000_000  // few enough digits to pass on to a friend
const lobby_idle_timeout = 30m
const write_timeout = 60s
const rules: Str = embed "rules.txt"
const greeting = "Welcome to Dominoes Across the Dunes. Try: rules, help, games or new 2"

pub const options: listener.Options = listener.Options {
  idle_timeout: forever,  // It would count the time in a seat too, so next_line has its own.
  shutdown_timeout: 4s,
  files_per_connection: 0,
  memory_per_connection: 128 << 10,
  limits: tasks.Limits { cpu: :per_slice(10s), memory: 4 << 20 },
}

// However the connection ends, even in a panic, its Session is dropped, and that runs the cleanup.
unique type Session {
  client: ClientId,
  long_line: Text? = none,            // the start of the line that's arriving, if it's too long
  has_heard_of_others: Bool = false,  // whether it has been sent news of coming and going
} cleanup disconnect(client)

fn disconnect(client: ClientId) {
  // A player whom a shutdown cuts off keeps their seat, or the game would be decided without them.
  if listener.is_draining() { return }
  shared_state.change(Shared, (state, tx) => state.disconnect(edit tx, client))
}

fn tell(client: ClientId, lines: Str) {
  shared_state.change(Shared, (state, tx) => state.tell(edit tx, client, lines))
}

fn is_seated(client: ClientId) -> Bool {
  shared_state.read(Shared, state => state.is_seated(client))
}

fn is_dismissed(client: ClientId) -> Bool {
  shared_state.read(Shared, state => state.outbox(client).is_last)
}

pub fn handle_connection(edit connection: listener.Connection, tick: Duration) {
  var session = Session { client: shared_state.change(Shared, (state, _) => state.connect()) }
  tell(session.client, greeting)
  loop {
    outbox = shared_state.change(Shared, (state, _) => state.take_output(session.client))
    for message in outbox.messages {
      pause(tick, message.pause_ticks)
      if message.is_skippable { session.has_heard_of_others = true }
      is_patient = session.has_heard_of_others and not outbox.is_last
      send(edit connection, edit session, message.text, is_patient)
    }

    if outbox.is_last { return }
    _ = run_next_line(edit connection, edit session, may_wait: true)

    // Lines that arrived together have their replies sent together.
    while shared_state.read(Shared, state => state.outbox(session.client).can_wait()) {
      if not run_arrived_line(edit connection, edit session) { break }
    }
  }
}

// No line is read during a pause, so a command that's typed during a collapse runs after it.
fn pause(tick: Duration, tick_count: Int) {
  if tick_count == 0 { return }

  // A shutdown ends this pause, and all later ones.
  _ = tasks.limit_waits(tick * tick_count, () => Signal.wait_for_term())
}

// Drops the text if the client has closed, since its last lines still have to run. The connection
// ends when a read finds no more of them. After a failed `connection.send`, none could be read.
//
// News of others may be what filled the socket. So if `is_patient`, this runs the client's commands
// meanwhile, and lets the outbox judge what piles up.
fn send(edit connection: listener.Connection, edit session: Session, text: Str, is_patient: Bool) {
  // This takes in what has arrived. Writing to a client who has closed brings a reset, and some
  // systems then discard what hasn't been read.
  _ = connection.wait_for(output_added, 0s, () => false) catch _ { :peer_closed }
  connection.send("")  // From here to the next read, a shutdown waits for this connection.

  var rest = text.bytes, silence = 0s
  loop {
    (outcome, sent) = net.write_counted(connection.socket, rest, write_timeout)
    if outcome is :sent | :closed { return }
    if outcome is not :timed_out or not is_patient { fail listener.EndReason.aborted }
    rest = rest[sent..]

    silence = if is_seated(session.client) { 0s } else { silence + write_timeout }
    while not is_dismissed(session.client) and run_arrived_line(edit connection, edit session) {
      silence = 0s
    }

    if is_dismissed(session.client) or silence >= lobby_idle_timeout {
      fail listener.EndReason.aborted
    }
  }
}

// Returns false if no line has arrived. If none ever will, the next read that waits fails again,
// once the replies have been sent.
fn run_arrived_line(edit connection: listener.Connection, edit session: Session) -> Bool {
  run_next_line(edit connection, edit session, may_wait: false) catch _ { false }
}

// Returns false if it read nothing.
fn run_next_line(
  edit connection: listener.Connection,
  edit session: Session,
  may_wait: Bool,
) -> Bool {
  // A long line is dropped as it arrives. `skip_line` would hold up news until it ended.
  input = next_line(edit connection, session.client, may_wait) catch :too_long {
    if session.long_line is none {
      session.long_line = connection.buffered()[..max_line_size].utf8_lossy()
    }

    connection.skip(connection.buffered().find_or_end('\n'))
    return true
  }

  line = input else return false
  run_line(edit session, line)
  true
}

fn run_line(edit session: Session, take input: Text) {
  var line = input
  if session.long_line.take() is some(start) {
    // A wrong key of any length gets the same refusal.
    if not command.has_long_key(start) {
      return tell(session.client, "error: that line is too long")
    }

    line = start
  }

  // People mistype, so a bad line doesn't close the connection.
  obey(session.client, line) catch e {
    message: Text = match e {
      command.Unreadable(reason) => reason.message
      lobby.Mistake(reason) => reason.message
      game.Refusal(reason) => reason.message
      field.Misfit(reason) => reason.message
    }

    tell(session.client, "error: {message}")
  }
}

fn obey(client: ClientId, line: Str) {
  request = command.parse(line) else return
  shared_state.change(Shared, (state, tx) => match request {
    :help => state.tell(edit tx, client, command.help())
    :rules => state.tell(edit tx, client, rules.trim_end())
    :games => state.tell(edit tx, client, state.open_games())
    :new(player_count, turns, seed) => {
      setup = Setup { player_count, turns, seed: seed else Random.below(random_seed_count) }
      state.open(edit tx, client, setup)
    }
    :join(id) => state.join(edit tx, client, id)
    :rejoin(id, key) => state.rejoin(edit tx, client, id, key)
    :stand(cell, piece) => state.make_move(edit tx, client, :stand(cell, piece))
    :undo => state.make_move(edit tx, client, :undo)
    :pass => state.make_move(edit tx, client, :pass)
    :push(cell, toward) => state.make_move(edit tx, client, :push(cell, toward))
    :map => state.tell(edit tx, client, state.view(client))
    :leave => state.leave(edit tx, client)
    :quit => state.quit(edit tx, client)
  })
}

// Returns none if no line has arrived, and the client has to be sent something or it mayn't wait.
fn next_line(edit connection: listener.Connection, client: ClientId, may_wait: Bool) -> Text? {
  // A player may wait a long time for the others. TCP keepalive drops one whose link has died.
  patience = if is_seated(client) { forever } else { lobby_idle_timeout }

  connection.mark_idle()  // A shutdown doesn't wait for a connection that is between commands.
  line = tasks.limit_waits(
    patience,
    () => connection.read_line_or(
      max_line_size,
      output_added.derive(client),
      () => not may_wait or shared_state.read(Shared, state => not state.outbox(client).is_empty()),
    ),
  )

  (try line).utf8_lossy()
}

// The listener calls this whenever a connection ends, unless handle_connection returned normally.
pub fn send_goodbye(socket: net.Conn, reason: listener.EndReason) {
  match reason {
    :full => _ = Net.write(socket, "error: the server is full\n")
    :draining => _ = Net.write(socket, "The server is shutting down. Goodbye.\n")
    :idle => _ = Net.write(socket, "You were silent for too long. Goodbye.\n")
    :too_long | :stopped(_) | :closed | :aborted => {}
  }
}
