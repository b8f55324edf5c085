// The endings of the games that were scored most recently, for players who missed them.
import shared_state { Queue, Table, Visitor }
import ./keys { Keyring }

const max_endings = 100

data Ending { keys: Keyring, lines: Text }

pub type Archive {
  endings: Table<Int, Ending> = Table(),  // by game
  order: Queue<Int> = Queue(),            // in which those games were scored
}

pub fn Archive.new() -> Archive { Archive {} }

pub fn Archive.visit_tables(edit self, edit visitor: Visitor) {
  @endings.visit(edit visitor)
  @order.visit(edit visitor)
}

pub fn Archive.add(edit self, game: Int, take keys: Keyring, take lines: Text) {
  @endings.put(game, Ending { keys, lines })
  @order.push_back(game)
  if @order.size() > max_endings and @order.pop_front() is some(oldest) { @endings.remove(oldest) }
}

// Returns none unless the key is one of that game's.
pub fn Archive.ending_for(self, game: Int, key: Str) -> Text? {
  ending = try @endings.get(game)
  if ending.keys.owner_of(key) is none { none } else { ending.lines }
}
