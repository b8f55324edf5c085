// Reads a client's commands from its connection. All the handling of too long a line is here.
import tasks
import server/listener
import ./command { Command, Unreadable }
import ./keys

const max_line_size = 256

// What came of some input. A blank line asks for nothing, and nor does part of too long a line.
pub type Input = request(Command) | unreadable(Unreadable) | nothing_asked

pub type Reader {
  long_line: Text? = none,  // the start of the line that's arriving, if it's too long
}

pub fn Reader.new() -> Reader { Reader {} }

// Waits for input. Returns none if `should_stop` is true first, which is asked at each `wake`.
pub fn Reader.next(
  edit self,
  edit connection: listener.Connection,
  wake: tasks.Notify,
  should_stop: concurrent nonblocking fn() -> Bool,
) -> Input? {
  line = connection.read_line_or(max_line_size, wake, should_stop) catch :too_long {
    @drop_long_line(edit connection)
    return :nothing_asked
  }

  request = @parse((try line).utf8_lossy()) catch e { return :unreadable(e) }
  if take request is some(asked) { :request(asked) } else { :nothing_asked }
}

// Drops as much as has arrived. `skip_line` would hold up the client's news until the line ended.
fn Reader.drop_long_line(edit self, edit connection: listener.Connection) {
  if @long_line is none {
    @long_line = connection.buffered()[..max_line_size].utf8_lossy()
  }

  connection.skip(connection.buffered().find_or_end('\n'))
}

// If a long line was being dropped, `line` is just the end of it.
fn Reader.parse(edit self, line: Str) -> Command? fails Unreadable {
  start = @long_line.take() else return command.parse(line)

  // A wrong key of any length gets the same refusal, so the lobby is left to refuse this one.
  request = command.parse(start) catch _ { none }
  if request is some(:rejoin(_, key)) and key.size > keys.key_size { return request }
  fail Unreadable { message: "that line is too long" }
}
