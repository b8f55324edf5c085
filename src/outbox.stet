// What a client has yet to be sent. Only the client's own task writes to its socket, so replies and
// news stay in order, and a slow client delays nobody else.
import random

const max_unsent_bytes = 64 << 10     // A client that falls further behind is disconnected.
const max_skippable_bytes = 64 << 10  // These don't count toward that.

// Whole lines. Those of a collapse aren't sent until they're due.
pub data Message { due: MonotonicTime?, text: Text, is_skippable: Bool }

// Why an outbox takes no more lines. The connection ends once those that it has are sent.
pub table CloseCause | last_line: Str {
  quit               | "Goodbye."
  overflow           | "error: you fell too far behind"
}

pub type Outbox {
  pub readonly messages: List<Message> = [],
  pub readonly closed_by: CloseCause? = none,
  byte_count: Int = 0,  // of the messages that aren't skippable
  skippable_byte_count: Int = 0,
}

pub fn Outbox.new() -> Outbox { Outbox {} }

pub fn Outbox.is_empty(self) -> Bool { @messages.is_empty() }

pub fn Outbox.is_closed(self) -> Bool { @closed_by is not none }

// No line runs once the outbox is closed, and one that's typed during a collapse runs after it.
pub fn Outbox.holds_back_lines(self) -> Bool {
  @is_closed() or @messages.any(message => message.due is some(due) and Clock.monotonic() < due)
}

// No reply is as long as the room that this leaves.
pub fn Outbox.has_room_for_reply(self) -> Bool { @byte_count < max_unsent_bytes / 2 }

// Adds one or more lines. The last has no newline of its own.
pub fn Outbox.add(edit self, lines: Str, due: MonotonicTime? = none) {
  if @is_closed() { return }
  if @byte_count + lines.size > max_unsent_bytes { return @close(:overflow) }

  @byte_count += lines.size + 1
  @append(lines, due, is_skippable: false)
}

// Adds lines that the next such lines make out of date. A client that's far behind skips the older.
pub fn Outbox.add_skippable(edit self, lines: Str) {
  if @is_closed() { return }
  if @skippable_byte_count + lines.size > max_skippable_bytes {
    @messages.retain(message => not message.is_skippable)
    @skippable_byte_count = 0
  }

  @skippable_byte_count += lines.size + 1
  @append(lines, none, is_skippable: true)
}

pub fn Outbox.close(edit self, cause: CloseCause) {
  if @is_closed() { return }
  @append(cause.last_line, none, is_skippable: false)
  @closed_by = cause
}

fn Outbox.append(edit self, lines: Str, due: MonotonicTime?, is_skippable: Bool) {
  if due is none and @messages.last()?.is_skippable == is_skippable {
    @messages[@messages.size - 1].text.add("{lines}\n")
  } else {
    @messages.push(Message { due, text: "{lines}\n", is_skippable })
  }
}

test "a client that falls too far behind is told so, and then nothing more" {
  var outbox = Outbox()
  for _ in 0..100 { outbox.add("x".repeat(1023)) }
  expect outbox.closed_by == :overflow
  expect outbox.messages.map(message => message.text)
    == ["{"x".repeat(1023)}\n".repeat(64) + "error: you fell too far behind\n"]
}

test "only older skippable lines are left out, and what waits stays in order and bounded" {
  var rng = random.new(each(0..20))
  var outbox = Outbox(), added = List<Text>()
  for number in 0..400 {
    is_skippable = rng.chance(0.9)
    line =
      "{number.zero_pad(3)} {if is_skippable { "skip" } else { "keep" }}".pad_end(rng.below(2000))
    due = if rng.chance(0.5) { some(Clock.monotonic()) } else { none }
    if is_skippable { outbox.add_skippable(line) } else { outbox.add(line, due) }
    added.push(line)

    text = outbox.messages.map(message => message.text).join("")
    waiting = text.lines().map(each => copy each)
    expect not outbox.is_closed() and text.size <= (128 << 10) + 2
    expect waiting.last() == added.last() and waiting.is_sorted()
    expect waiting.filter(each => each.contains("keep"))
      == added.filter(each => each.contains("keep"))
    if added.sum(each => each.size + 1) <= 64 << 10 { expect waiting == added }
  }
}
