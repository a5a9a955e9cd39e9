// A feature of the game, as it stands at one time.
import json { Json }

// Names a feature, one of its values or a lesson. It stays the same when a feature is renamed.
pub type Id = Text where is_id(it), "must be 1 to 64 of a-z, 0-9, _ and -"

fn is_id(text: Str) -> Bool {
  1 <= text.size <= 64 and text.bytes.all(c => c is 'a'..='z' | '0'..='9' | '_' | '-')
}

pub const max_name_size = 120

pub type Name = Text
  where not it.is_blank() and it.size <= max_name_size, "must have 1 to 120 bytes"

pub type Millionths = Decimal(6)

// An exact number, so that 1.5 and 1.50 are the same value. Its JSON has no trailing zeros.
pub data Amount { number: Millionths }

pub Amount is StandIn {
  rejection = "must be a number with at most 12 digits before the point and 6 after it"

  fn stand_in(self) -> json.Number {
    json.Number.of(@number.text().without_trailing_zeros()) else panic("a decimal is a JSON number")
  }

  fn from_stand_in(take written: json.Number) -> Amount? {
    number = try Millionths.read(written.source)
    if -1_000_000_000_000 < number < 1_000_000_000_000 { Amount { number } } else { none }
  }
}

pub const max_values = 50
pub type Values = Map<Id, Amount> where it.size <= max_values

pub type Fate = live | merged(Id) | removed

// A feature that's `for_everyone`, such as movement, matters whatever a player owns.
pub data Feature { name: Name, values: Values, for_everyone: Bool, fate: Fate }

pub fn Feature.is_live(self) -> Bool { @fate is :live }
