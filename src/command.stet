// The lines that a client may send.
import ./desert { Seed }
import ./game { PlayerCount, TurnCount }
import ./grid { Cell, Side, Sides }
import ./moves { Move }

const default_turns = 6

pub type Command =
  | help
  | rules
  | games
  | new(player_count: PlayerCount, turns: TurnCount, seed: Seed?)
  | join(game: Int)
  | rejoin(game: Int?, key: Text)
  | move(Move)
  | map
  | leave
  | quit

table Verb | operands: Str            | purpose: Str {
  games    | ""                       | "list the games that need players"
  new      | "PLAYERS [TURNS [SEED]]" | "start a game for 2-4 players, of 1-50 turns each"
  join     | "GAME"                   | "take a seat in a game"
  rejoin   | "GAME KEY"               | "come back to your seat after being cut off"
  domino   | "CELL ENDS"              | "stand a domino, as in: domino I6 WE"
  fork     | "CELL ENDS"              | "stand a fork, as in: fork I6 WNS"
  crossing | "CELL"                   | "stand a crossing over a straight domino"
  undo     | ""                       | "take back your last piece of this turn"
  pass     | ""                       | "end your turn early"
  push     | "CELL SIDE"              | "choose your secret push, as in: push I6 E"
  map      | ""                       | "show the map, and whose move it is"
  leave    | ""                       | "give up your seat"
  rules    | ""                       | "explain the game"
  help     | ""                       | "show this list"
  quit     | ""                       | "disconnect"
}

fn Verb.usage(self) -> Text { copy "{@name} {@operands}".trim_end() }

pub fn help() -> Text {
  Verb.all.map(verb => "  {verb.usage().pad_end(27)} {verb.purpose}").join("\n")
}

// The message never repeats what the client sent.
pub data Unreadable { message: Text }

// Returns none for a blank line.
pub fn parse(line: Str) -> Command? fails Unreadable {
  lower = line.lower_ascii()
  words = lower.words().list()
  verb = Verb.from_name(try words.first())
    else fail Unreadable { message: "unknown command (try: help)" }
  command = with_operands(verb, words[1..])
    else fail Unreadable { message: "write \"{verb.usage()}\" to {verb.purpose}" }
  command
}

fn with_operands(verb: Verb, operands: [Str]) -> Command? {
  match (verb, operands) {
    (:help, []) => :help
    (:rules, []) => :rules
    (:games, []) => :games
    (:new, [players, ..]) if operands.size <= 3 =>
      parse_new(players, operands.get(1), operands.get(2))
    (:join, [number]) => :join(try number.to_int())
    (:rejoin, [number, key]) => :rejoin(number.to_int(), key)
    (:map, []) => :map
    (:leave, []) => :leave
    (:quit, []) => :quit
    else => :move(try parse_move(verb, operands))
  }
}

fn parse_move(verb: Verb, operands: [Str]) -> Move? {
  match (verb, operands) {
    (:domino, [cell, ends]) => :stand(try Cell.parse(cell), :domino(try Sides.parse(ends)))
    (:fork, [cell, ends]) => :stand(try Cell.parse(cell), :fork(try Sides.parse(ends)))
    (:crossing, [cell]) => :stand(try Cell.parse(cell), :crossing)
    (:undo, []) => :undo
    (:pass, []) => :pass
    (:push, [cell, side]) => :push(try Cell.parse(cell), try Side.parse(side))
    else => none
  }
}

fn parse_new(players: Str, turns: Str?, seed: Str?) -> Command? {
  player_count = try PlayerCount.of(try players.to_int())
  turn_count = if turns is some(word) { try TurnCount.of(try word.to_int()) } else { default_turns }
  word = seed else return :new(player_count, turn_count, none)
  :new(player_count, turn_count, try Seed.of(try word.to_int()))
}

expect parse(" \t") is none
expect parse("  NEW  3 ") == :new(3, 6, none)
expect parse("Crossing h6") == :move(:stand(grid.middle, :crossing))
expect parse(each("domino H6", "domino P1 WE", "fork H6 WEE", "push H6 NE")) fails Unreadable { .. }
expect parse("Rejoin 7 aB3") == :rejoin(7, "ab3")
expect parse(each("rejoin", "rejoin 1", "rejoin 1 a b")) fails Unreadable { .. }
expect parse("new 4 50 0") == :new(4, 50, 0)

expect parse(
  each("new", "new 1", "new 5", "new 2 0", "new 2 51", "new 2 1 -1", "new 2 1 1 1")
) fails Unreadable { .. }

expect parse(each("dance", "join", "join 99999999999999999999", "map 1")) fails Unreadable { .. }

test "any line is read or refused" (verb: Verb, rest: Text) {
  _ = parse("{verb.name} {rest}") catch e {
    expect e.message.is_ascii()
    none
  }
}
