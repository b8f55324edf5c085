// Handles one connection: it sends what's in the client's outbox, and runs each line that it reads.
import net
import shared_state
import tasks
import server/listener
import ./command { Command }
import ./field
import ./game { Setup }
import ./lobby { ClientId, Shared, output_added }
import ./outbox { CloseCause, Outbox }
import ./reader { Input, Reader }

const random_seed_count = 1_000_000  // few enough digits to pass on to a friend
const lobby_idle_timeout = 30m
const write_timeout = 60s
const write_slice = 1s  // how long a write waits before the client's lines get a turn
const rules: Str = embed "rules.txt"
const greeting = "Welcome to Dominoes Across the Dunes. Try: rules, help, games or new 2"

pub const options: listener.Options = listener.Options {
  idle_timeout: forever,  // It would count the time in a seat too, so next_input has its own.
  shutdown_timeout: 4s,
  files_per_connection: 0,
  memory_per_connection: 128 << 10,
  limits: tasks.Limits { cpu: :per_slice(10s), memory: 4 << 20 },
}

// However the connection ends, even in a panic, its Session is dropped, and that runs the cleanup.
unique type Session { client: ClientId, reader: Reader = Reader() } cleanup disconnect(client)

fn disconnect(client: ClientId) {
  // A player whom a shutdown cuts off keeps their seat, or the game would be decided without them.
  if listener.is_draining() { return }
  shared_state.change(Shared, (state, tx) => state.disconnect(edit tx, client))
}

fn tell(client: ClientId, lines: Str) {
  shared_state.change(Shared, (state, tx) => state.tell(edit tx, client, lines))
}

fn is_seated(client: ClientId) -> Bool {
  shared_state.read(Shared, state => state.is_seated(client))
}

fn has_heard_of_others(client: ClientId) -> Bool {
  shared_state.read(Shared, state => state.has_heard_of_others(client))
}

fn outbox_closed_by(client: ClientId) -> CloseCause? {
  shared_state.read(Shared, state => state.outbox(client).closed_by)
}

fn ask_outbox(client: ClientId, question: fn(Outbox) -> Bool) -> Bool {
  shared_state.read(Shared, state => question(state.outbox(client)))
}

pub fn handle_connection(edit connection: listener.Connection) {
  var session = Session { client: shared_state.change(Shared, (state, _) => state.connect()) }
  tell(session.client, greeting)
  loop {
    batch = shared_state.change(Shared, (state, _) => state.take_output(session.client))
    var text = ""
    for message in batch.messages {
      if message.due is some(due) and Clock.monotonic() < due {
        deliver(edit connection, edit session, batch, replace(edit text, ""))
        pause_until(due)
      }

      text.add(message.text)
    }

    deliver(edit connection, edit session, batch, text)
    if batch.is_closed() { return }

    // Lines that arrived together have their replies sent together.
    var may_wait = true
    while ask_outbox(session.client, outbox => outbox.has_room_for_reply())
        and run_next_line(edit connection, edit session, may_wait) {
      may_wait = false
    }
  }
}

// A shutdown ends this pause, and all later ones.
fn pause_until(due: MonotonicTime) {
  _ = tasks.limit_waits(due - Clock.monotonic(), () => Signal.wait_for_term())
}

// Sees some of a batch's text through to the socket, and fails if that stays full for too long.
fn deliver(edit connection: listener.Connection, edit session: Session, batch: Outbox, text: Str) {
  client = session.client
  var rest = text.bytes, stalled_since = Clock.monotonic()
  while write_for_a_slice(edit connection, rest) is :stalled(sent_count) {
    rest = rest[sent_count..]

    // Taking a batch leaves a new outbox behind, so both have to be asked. A quit or an overflow
    // before that closed the batch, and one since then closed the new outbox.
    is_excused = has_heard_of_others(client) and not batch.is_closed()
    has_run_lines = is_excused and run_arrived_lines(edit connection, edit session, batch)
    patience = patience_with_full_socket(is_excused, outbox_closed_by(client), is_seated(client))

    // Time without a limit, in a seat, doesn't count toward the limit that follows it.
    if sent_count > 0 or has_run_lines or patience == forever { stalled_since = Clock.monotonic() }
    if Clock.monotonic() - stalled_since >= patience { fail listener.EndReason.aborted }
  }
}

// How long a client may go without reading anything or having a line run. It's excused once it has
// heard of others coming and going, since that news may be what fills its socket. Its lines then
// run meanwhile, and its outbox judges what piles up.
table patience_with_full_socket(
  is_excused: Bool,
  closed_by: CloseCause?,
  is_seated: Bool,
) -> Duration {
  false | _               | _     => write_timeout
  true  | some(:overflow) | _     => 0s
  true  | some(:quit)     | _     => write_timeout
  true  | none            | true  => forever
  true  | none            | false => lobby_idle_timeout
}

type Write = finished | stalled(sent_count: Int)

// If the client has closed, this drops the bytes, since its last lines still have to run. The
// connection ends when a read finds no more of them. After a failed `connection.send`, none could
// be read.
fn write_for_a_slice(edit connection: listener.Connection, bytes: [u8]) -> Write {
  // This takes in what has arrived. Writing to a client who has closed brings a reset, and some
  // systems then discard what hasn't been read.
  _ = connection.wait_for(output_added, 0s, () => false) catch _ { :peer_closed }
  connection.send("")  // From here to the next read, a shutdown waits for this connection.

  (outcome, sent_count) =
    tasks.limit_waits(write_slice, () => net.write_counted(connection.socket, bytes, forever))
  if outcome is :sent | :closed { return :finished }
  if outcome is not :timed_out { fail listener.EndReason.aborted }
  :stalled(sent_count)
}

// Runs lines while a batch is still being written, and returns whether there were any.
fn run_arrived_lines(
  edit connection: listener.Connection,
  edit session: Session,
  batch: Outbox,
) -> Bool {
  var has_run_any = false
  while not batch.holds_back_lines()
      and run_next_line(edit connection, edit session, may_wait: false) {
    has_run_any = true
  }

  has_run_any
}

// Returns false if no line has arrived, or if the outbox holds lines back.
fn run_next_line(
  edit connection: listener.Connection,
  edit session: Session,
  may_wait: Bool,
) -> Bool {
  if ask_outbox(session.client, outbox => outbox.holds_back_lines()) { return false }

  input = next_input(edit connection, edit session, may_wait) catch reason {
    if may_wait { fail reason }
    return false  // There may be replies to send first. The next read will fail again.
  }

  answer(session.client, input else return false)
  true
}

// People mistype, so a bad line doesn't close the connection.
fn answer(client: ClientId, input: Input) {
  match input {
    :request(request) => obey(client, request) catch e {
      message = match e {
        lobby.Mistake(reason) => reason.message
        game.Refusal(reason) => reason.message
        field.Misfit(reason) => reason.message
      }

      refuse(client, message)
    }
    :unreadable(reason) => refuse(client, reason.message)
    :nothing_asked => {}
  }
}

fn refuse(client: ClientId, message: Str) { tell(client, "error: {message}") }

fn obey(client: ClientId, request: Command) {
  shared_state.change(Shared, (state, tx) => match request {
    :help => state.tell(edit tx, client, command.help())
    :rules => state.tell(edit tx, client, rules.trim_end())
    :games => state.tell(edit tx, client, state.open_games())
    :new(player_count, turns, seed) => {
      setup = Setup { player_count, turns, seed: seed else Random.below(random_seed_count) }
      state.open(edit tx, client, setup)
    }
    :join(id) => state.join(edit tx, client, id)
    :rejoin(id, key) => state.rejoin(edit tx, client, id, key)
    :move(move) => state.make_move(edit tx, client, move)
    :map => state.tell(edit tx, client, state.view(client))
    :leave => state.leave(edit tx, client)
    :quit => state.quit(edit tx, client)
  })
}

// Returns none if no line has arrived. If `may_wait`, that's only once there's something to send.
fn next_input(
  edit connection: listener.Connection,
  edit session: Session,
  may_wait: Bool,
) -> Input? {
  client = session.client

  // A player may wait a long time for the others. TCP keepalive drops one whose link has died.
  patience = if is_seated(client) { forever } else { lobby_idle_timeout }

  connection.mark_idle()  // A shutdown doesn't wait for a connection that is between commands.
  tasks.limit_waits(
    patience,
    () => session.reader.next(
      edit connection,
      output_added.derive(client),
      () => not may_wait or ask_outbox(client, outbox => not outbox.is_empty()),
    ),
  )
}

// The listener calls this whenever a connection ends, unless handle_connection returned normally.
pub fn send_goodbye(socket: net.Conn, reason: listener.EndReason) {
  match reason {
    :full => _ = Net.write(socket, "error: the server is full\n")
    :draining => _ = Net.write(socket, "The server is shutting down. Goodbye.\n")
    :idle => _ = Net.write(socket, "You were silent for too long. Goodbye.\n")
    :too_long | :stopped(_) | :closed | :aborted => {}
  }
}
