// What a client has yet to be sent. Only the client's own task writes to its socket, so replies and
// news stay in order, and a slow client delays nobody else.

const max_unsent_bytes = 64 << 10  // A client that falls further behind is disconnected.

// Whole lines, which are sent after a pause of this many ticks.
pub data Message { pause_ticks: Int, text: Text }

pub type Outbox {
  pub readonly messages: List<Message> = [],
  pub readonly is_last: Bool = false,  // The connection ends once these have been sent.
  byte_count: Int = 0,
}

pub fn Outbox.new() -> Outbox { Outbox {} }

pub fn Outbox.is_empty(self) -> Bool { @messages.is_empty() }

// Adds one or more lines. The last has no newline of its own.
pub fn Outbox.add(edit self, lines: Str, pause_ticks: Int = 0) {
  if @byte_count + lines.size > max_unsent_bytes { @end_with("error: you fell too far behind") }
  @append(lines, pause_ticks)
}

pub fn Outbox.end_with(edit self, farewell: Str) {
  @append(farewell, 0)
  @is_last = true
}

fn Outbox.append(edit self, lines: Str, pause_ticks: Int) {
  if @is_last { return }
  @byte_count += lines.size + 1
  if pause_ticks == 0 and not @messages.is_empty() {
    @messages[@messages.size - 1].text.add("{lines}\n")
  } else {
    @messages.push(Message { pause_ticks, text: "{lines}\n" })
  }
}

test "a client that falls too far behind is told so, and then nothing more" {
  var outbox = Outbox()
  for _ in 0..100 { outbox.add("x".repeat(1023)) }
  expect outbox.is_last
  expect outbox.messages.map(message => message.text)
    == ["{"x".repeat(1023)}\n".repeat(64) + "error: you fell too far behind\n"]
}
