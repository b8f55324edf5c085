// What a client has yet to be sent. Only the client's own task writes to its socket, so replies and
// news stay in order, and a slow client delays nobody else.

const max_unsent_bytes = 64 << 10  // A client that falls further behind is disconnected.

pub type Outbox {
  pub readonly text: Text = "",
  pub readonly is_last: Bool = false,  // The connection ends once this has been sent.
}

pub fn Outbox.new() -> Outbox { Outbox {} }

pub fn Outbox.is_empty(self) -> Bool { @text.is_empty() }

// Adds one or more lines. The last has no newline of its own.
pub fn Outbox.add(edit self, lines: Str) {
  if @text.size + lines.size > max_unsent_bytes { @end_with("error: you fell too far behind") }
  if not @is_last { @text.add("{lines}\n") }
}

pub fn Outbox.end_with(edit self, farewell: Str) {
  if not @is_last { @text.add("{farewell}\n") }
  @is_last = true
}

test "a client that falls too far behind is told so, and then nothing more" {
  var outbox = Outbox()
  for _ in 0..100 { outbox.add("x".repeat(1023)) }
  expect outbox.is_last
  expect outbox.text == "{"x".repeat(1023)}\n".repeat(64) + "error: you fell too far behind\n"
}
