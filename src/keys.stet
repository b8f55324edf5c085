// The keys to one game's seats. A key's text only leaves this module once, as it's issued.
import clock
import sha256
import ./field { Color }

pub const key_size = 20

pub type Keyring { keys: Map<Color, Text> = Map() }

pub spec fn Keyring.opens(self, color: Color, key: Str) -> Bool {
  @keys.get(color) is some(issued) and issued == key
}

pub fn Keyring.new() -> Keyring { Keyring {} }

// Returns a fresh key for this seat, of lower-case letters and digits.
pub fn Keyring.issue(edit self, color: Color) -> Text {
  key = random_half() + random_half()
  @keys[color] = key
  key
}

// A whole key wouldn't fit in an Int.
fn random_half() -> Text {
  clock.random_id(36.pow(key_size / 2)).to_radix(36, key_size / 2)
}

pub fn Keyring.void(edit self, color: Color) {
  claim not @keys.has(color)
  claim every other: Color { other == color or @keys.get(other) == (old @keys).get(other) }

  @keys.swap_remove(color)
}

// The time that this takes doesn't tell how much of a guess was right.
pub fn Keyring.owner_of(self, key: Str) -> Color? {
  claim if result is some(color) {
    @opens(color, key)
  } else {
    every color: Color { not @opens(color, key) }
  }

  Color.all.first_where(
    color => @keys.get(color) is some(issued) and sha256.constant_time_eq(issued, key)
  )
}

test "keys are all different, and any letter or digit can be in any of their 20 places" {
  var ring = Keyring()
  issued = List.filled_by(2000, _ => ring.issue(:red))
  expect Set.of(issued).size == 2000 and issued.all(key => key.size == 20)
  for place in 0..20 {
    expect Set.of(issued.map(key => key[place]))
      == Set.of("abcdefghijklmnopqrstuvwxyz0123456789".bytes)
  }
}

test "only the whole of a key fits, and only until it's void" {
  var ring = Keyring()
  red = ring.issue(:red)
  blue = ring.issue(:blue)
  expect ring.owner_of(red) == :red and ring.owner_of("{red}0") is none
  for size in 0..20 { expect ring.owner_of(red[..size]) is none }

  ring.void(:red)
  expect ring.owner_of(red) is none and ring.owner_of(blue) == :blue
}
