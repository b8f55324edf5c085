// Handles one connection: it sends what's in the client's outbox, and runs each line that it reads.
import net
import shared_state
import tasks
import server/listener
import ./command { Command }
import ./field
import ./game { Setup }
import ./lobby { ClientId, Shared, output_added }
import ./outbox { Outbox }
import ./reader { Input, Reader }

const random_seed_count = 1_000_000  // few enough digits to pass on to a friend
const lobby_idle_timeout = 30m
const write_timeout = 60s
const write_slice = 1s  // how long a write waits before the client's lines get a turn
const rules: Str = embed "rules.txt"
const greeting = "Welcome to Dominoes Across the Dunes. Try: rules, help, games or new 2"

pub const options: listener.Options = listener.Options {
  idle_timeout: forever,  // It would count the time in a seat too, so next_input has its own.
  shutdown_timeout: 4s,
  files_per_connection: 0,
  memory_per_connection: 128 << 10,
  limits: tasks.Limits { cpu: :per_slice(10s), memory: 4 << 20 },
}

// However the connection ends, even in a panic, its Session is dropped, and that runs the cleanup.
unique type Session { client: ClientId, reader: Reader = Reader() } cleanup disconnect(client)

fn disconnect(client: ClientId) {
  // A player whom a shutdown cuts off keeps their seat, or the game would be decided without them.
  if listener.is_draining() { return }
  shared_state.change(Shared, (state, tx) => state.disconnect(edit tx, client))
}

fn tell(client: ClientId, lines: Str) {
  shared_state.change(Shared, (state, tx) => state.tell(edit tx, client, lines))
}

fn is_seated(client: ClientId) -> Bool {
  shared_state.read(Shared, state => state.is_seated(client))
}

fn has_heard_of_others(client: ClientId) -> Bool {
  shared_state.read(Shared, state => state.has_heard_of_others(client))
}

fn ask_outbox(client: ClientId, question: fn(Outbox) -> Bool) -> Bool {
  shared_state.read(Shared, state => question(state.outbox(client)))
}

pub fn handle_connection(edit connection: listener.Connection) {
  var session = Session { client: shared_state.change(Shared, (state, _) => state.connect()) }
  tell(session.client, greeting)
  loop {
    batch = shared_state.change(Shared, (state, _) => state.take_output(session.client))
    var text = ""
    for message in batch.messages {
      if message.due is some(due) and Clock.monotonic() < due {
        send(edit connection, edit session, batch, replace(edit text, ""))
        pause_until(due)
      }

      text.add(message.text)
    }

    send(edit connection, edit session, batch, text)
    if batch.is_closed() { return }

    // Lines that arrived together have their replies sent together.
    var may_wait = true
    while ask_outbox(session.client, outbox => outbox.has_room_for_reply())
        and run_next_line(edit connection, edit session, may_wait) {
      may_wait = false
    }
  }
}

// A shutdown ends this pause, and all later ones.
fn pause_until(due: MonotonicTime) {
  _ = tasks.limit_waits(due - Clock.monotonic(), () => Signal.wait_for_term())
}

// Sends some of a batch's text, or drops it if the client has closed, since its last lines still
// have to run. The connection ends when a read finds no more of them. After a failed
// `connection.send`, none could be read.
//
// Once a client has heard of others coming and going, that news may be what fills its socket. So
// this excuses a full one, runs the client's lines meanwhile, and lets the outbox judge what piles
// up.
fn send(edit connection: listener.Connection, edit session: Session, batch: Outbox, text: Str) {
  client = session.client
  var rest = text.bytes, stalled_since = Clock.monotonic()
  loop {
    // This takes in what has arrived. Writing to a client who has closed brings a reset, and some
    // systems then discard what hasn't been read.
    _ = connection.wait_for(output_added, 0s, () => false) catch _ { :peer_closed }
    connection.send("")  // From here to the next read, a shutdown waits for this connection.

    (outcome, sent) =
      tasks.limit_waits(write_slice, () => net.write_counted(connection.socket, rest, forever))
    if outcome is :sent | :closed { return }
    if outcome is not :timed_out { fail listener.EndReason.aborted }
    rest = rest[sent..]
    if sent > 0 { stalled_since = Clock.monotonic() }

    // A full socket gets no limit in a seat, and that on silence outside one, until a farewell.
    var patience = write_timeout
    if has_heard_of_others(client) and not batch.is_closed() {
      while not batch.holds_back_lines()
          and run_next_line(edit connection, edit session, may_wait: false) {
        stalled_since = Clock.monotonic()
      }

      if ask_outbox(client, outbox => outbox.closed_by == :overflow) {
        fail listener.EndReason.aborted
      }

      if is_seated(client) { stalled_since = Clock.monotonic() }
      if not ask_outbox(client, outbox => outbox.is_closed()) { patience = lobby_idle_timeout }
    }

    if Clock.monotonic() - stalled_since >= patience { fail listener.EndReason.aborted }
  }
}

// Returns false if no line has arrived, or if the outbox holds lines back.
fn run_next_line(
  edit connection: listener.Connection,
  edit session: Session,
  may_wait: Bool,
) -> Bool {
  if ask_outbox(session.client, outbox => outbox.holds_back_lines()) { return false }

  input = next_input(edit connection, edit session, may_wait) catch reason {
    if may_wait { fail reason }
    return false  // There may be replies to send first. The next read will fail again.
  }

  answer(session.client, input else return false)
  true
}

// People mistype, so a bad line doesn't close the connection.
fn answer(client: ClientId, input: Input) {
  match input {
    :request(request) => obey(client, request) catch e {
      message = match e {
        lobby.Mistake(reason) => reason.message
        game.Refusal(reason) => reason.message
        field.Misfit(reason) => reason.message
      }

      refuse(client, message)
    }
    :unreadable(reason) => refuse(client, reason.message)
    :nothing_asked => {}
  }
}

fn refuse(client: ClientId, message: Str) { tell(client, "error: {message}") }

fn obey(client: ClientId, request: Command) {
  shared_state.change(Shared, (state, tx) => match request {
    :help => state.tell(edit tx, client, command.help())
    :rules => state.tell(edit tx, client, rules.trim_end())
    :games => state.tell(edit tx, client, state.open_games())
    :new(player_count, turns, seed) => {
      setup = Setup { player_count, turns, seed: seed else Random.below(random_seed_count) }
      state.open(edit tx, client, setup)
    }
    :join(id) => state.join(edit tx, client, id)
    :rejoin(id, key) => state.rejoin(edit tx, client, id, key)
    :stand(cell, piece) => state.make_move(edit tx, client, :stand(cell, piece))
    :undo => state.make_move(edit tx, client, :undo)
    :pass => state.make_move(edit tx, client, :pass)
    :push(cell, toward) => state.make_move(edit tx, client, :push(cell, toward))
    :map => state.tell(edit tx, client, state.view(client))
    :leave => state.leave(edit tx, client)
    :quit => state.quit(edit tx, client)
  })
}

// Returns none if no line has arrived. If `may_wait`, that's only once there's something to send.
fn next_input(
  edit connection: listener.Connection,
  edit session: Session,
  may_wait: Bool,
) -> Input? {
  client = session.client

  // A player may wait a long time for the others. TCP keepalive drops one whose link has died.
  patience = if is_seated(client) { forever } else { lobby_idle_timeout }

  connection.mark_idle()  // A shutdown doesn't wait for a connection that is between commands.
  tasks.limit_waits(
    patience,
    () => session.reader.next(
      edit connection,
      output_added.derive(client),
      () => not may_wait or ask_outbox(client, outbox => not outbox.is_empty()),
    ),
  )
}

// The listener calls this whenever a connection ends, unless handle_connection returned normally.
pub fn send_goodbye(socket: net.Conn, reason: listener.EndReason) {
  match reason {
    :full => _ = Net.write(socket, "error: the server is full\n")
    :draining => _ = Net.write(socket, "The server is shutting down. Goodbye.\n")
    :idle => _ = Net.write(socket, "You were silent for too long. Goodbye.\n")
    :too_long | :stopped(_) | :closed | :aborted => {}
  }
}
