// What a client has yet to be sent. Only the client's own task writes to its socket, so replies and
// news stay in order, and a slow client delays nobody else.
import random

const max_unsent_bytes = 64 << 10     // A client that falls further behind is disconnected.
const max_skippable_bytes = 64 << 10  // These don't count toward that.

// Whole lines, which are sent after a pause of this many ticks.
pub data Message { pause_ticks: Int, text: Text, is_skippable: Bool }

pub type Outbox {
  pub readonly messages: List<Message> = [],
  pub readonly is_last: Bool = false,  // The connection ends once these have been sent.
  byte_count: Int = 0,                 // of the messages that aren't skippable
  skippable_byte_count: Int = 0,
}

pub fn Outbox.new() -> Outbox { Outbox {} }

pub fn Outbox.is_empty(self) -> Bool { @messages.is_empty() }

// Returns whether another of the client's lines may run before these messages are sent. No reply is
// as long as the room that this leaves.
pub fn Outbox.can_wait(self) -> Bool {
  not @is_last
    and @messages.all(message => message.pause_ticks == 0)
    and @byte_count < max_unsent_bytes / 2
}

// Adds one or more lines. The last has no newline of its own.
pub fn Outbox.add(edit self, lines: Str, pause_ticks: Int = 0) {
  if @byte_count + lines.size > max_unsent_bytes { @end_with("error: you fell too far behind") }
  if @is_last { return }
  @byte_count += lines.size + 1
  @append(lines, pause_ticks, is_skippable: false)
}

// Adds lines that the next such lines make out of date. A client that's far behind skips the older.
pub fn Outbox.add_skippable(edit self, lines: Str) {
  if @is_last { return }
  if @skippable_byte_count + lines.size > max_skippable_bytes {
    @messages.retain(message => not message.is_skippable)
    @skippable_byte_count = 0
  }

  @skippable_byte_count += lines.size + 1
  @append(lines, 0, is_skippable: true)
}

pub fn Outbox.end_with(edit self, farewell: Str) {
  if @is_last { return }
  @append(farewell, 0, is_skippable: false)
  @is_last = true
}

fn Outbox.append(edit self, lines: Str, pause_ticks: Int, is_skippable: Bool) {
  if pause_ticks == 0 and @messages.last()?.is_skippable == is_skippable {
    @messages[@messages.size - 1].text.add("{lines}\n")
  } else {
    @messages.push(Message { pause_ticks, text: "{lines}\n", is_skippable })
  }
}

test "a client that falls too far behind is told so, and then nothing more" {
  var outbox = Outbox()
  for _ in 0..100 { outbox.add("x".repeat(1023)) }
  expect outbox.is_last
  expect outbox.messages.map(message => message.text)
    == ["{"x".repeat(1023)}\n".repeat(64) + "error: you fell too far behind\n"]
}

test "only older skippable lines are left out, and what waits stays in order and bounded" {
  var rng = random.new(each(0..20))
  var outbox = Outbox(), added = List<Text>()
  for number in 0..400 {
    is_skippable = rng.chance(0.9)
    line =
      "{number.zero_pad(3)} {if is_skippable { "skip" } else { "keep" }}".pad_end(rng.below(2000))
    if is_skippable { outbox.add_skippable(line) } else { outbox.add(line, rng.below(2)) }
    added.push(line)

    text = outbox.messages.map(message => message.text).join("")
    waiting = text.lines().map(each => copy each)
    expect not outbox.is_last and text.size <= (128 << 10) + 2
    expect waiting.last() == added.last() and waiting.is_sorted()
    expect waiting.filter(each => each.contains("keep"))
      == added.filter(each => each.contains("keep"))
    if added.sum(each => each.size + 1) <= 64 << 10 { expect waiting == added }
  }
}
