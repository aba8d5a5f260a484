// What a field can hold.
import json { RawJson }
import time { Date }
import unicode
import ./field { Kind }

// The office's own id for a staff record, such as a staff number. It appears in paths.
pub type PersonId = Text
  where 1 <= it.size <= 64
      and it.bytes.all(byte => byte is 'a'..='z' | 'A'..='Z' | '0'..='9' | '_' | '-'),
    "must be 1 to 64 letters, digits, hyphens or underscores"

// A blank text would pass for a required value.
pub type Words = Text
  where it.size <= 1_000 and it.chars.any(is_visible),
    "must be text of at most 1,000 bytes that isn't blank"

// Text that's pasted often brings characters that take up no room, such as a byte-order mark.
fn is_visible(char: Char) -> Bool {
  not char.is_space()
    and not unicode.is_default_ignorable(char)
    and unicode.category(char) is not :control | :format
}

pub type Number = Decimal(4) where -100_000_000_000_000 < it < 100_000_000_000_000

// There's a case for each `field.Kind`.
pub type Value = text(Text) | number(Number) | date(Date) | boolean(Bool) | person(Text)

// Reads a value of this kind, or returns none if the JSON isn't one. Nothing is rounded or
// converted.
pub fn Value.from_json(kind: Kind, sent: RawJson) -> Value? {
  match kind {
    :text => Value.text(try json.try_decode<Words>(sent.text()))
    :number if sent.text().starts_with(`"`) => none  // A Decimal would be read from a string too.
    :number => Value.number(try json.try_decode<Number>(sent.text()))
    :date => Value.date(try json.try_decode<Date>(sent.text()))
    :boolean => Value.boolean(try json.try_decode<Bool>(sent.text()))
    :person => Value.person(try json.try_decode<PersonId>(sent.text()))
  }
}

// Tells a client what `Value.from_json` accepts.
pub table expected_json(kind: Kind) -> Literal {
  :text    => "must be text of at most 1,000 bytes that isn't blank"
  :number  => "must be a number with at most 14 digits before the point and 4 after it"
  :date    => "must be a date, as in 2027-03-01"
  :boolean => "must be true or false"
  :person  => "must be a person's id"
}

pub fn Value.to_json(self) -> RawJson {
  match self {
    :text(text) | :person(text) => json.encode_raw(text)
    :number(number) => RawJson.read_json(number.text().without_trailing_zeros())
      else panic("a decimal's text is JSON")
    :date(date) => json.encode_raw(date)
    :boolean(flag) => json.encode_raw(flag)
  }
}

// Returns a record's values as a reply shows them, by their fields' names.
pub fn values_json(values: Map<Text, Value>) -> Map<Text, RawJson> {
  Map.of_pairs(values.map((name, value) => (copy name, value.to_json())))
}

// Only two numbers, or two dates, are ever in order.
pub fn Value.is_at_most(self, other: Value) -> Bool {
  (self is :number(number) and other is :number(limit) and number <= limit)
    or (self is :date(date) and other is :date(latest) and date <= latest)
}

// Two values of one kind are duplicates if their keys are equal.
pub fn Value.key(self) -> Text {
  match self {
    :text(text) => unicode.name_key(as_seen(text))
    :number(number) => number.text()
    :date(date) => date.text()
    :boolean(flag) => "{flag}"
    :person(id) => id
  }
}

// Returns just the characters that can be seen, with one space wherever white space parts them.
fn as_seen(text: Str) -> Text {
  var seen = "", is_apart = false
  for char in text.chars {
    if is_visible(char) {
      if is_apart { seen.push(' ') }
      seen.push_char(char)
      is_apart = false
    } else if char.is_space() {
      is_apart = not seen.is_empty()
    }
  }

  seen
}

// A rule about every saved state can't take it for granted that a call returns, so this asks.
pub spec fn Value.is_duplicate_of(self, other: Value) -> Bool {
  @key() returns _ and other.key() returns _ and @key() == other.key()
}
