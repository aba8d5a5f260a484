// Which name each field had at each time.
//
// A field's versions and edits are stored under its column, which never changes. Every possible
// name has a column, whether or not a field is defined there, and at first that's the name itself.
// A rename swaps the columns of two names. So the old name gets the empty column that the new one
// had, and is then like any name that was never used.
import server/store

// What a text stands for from each time on. Before its first row, it stands for itself.
type Aliases = store.Table<(Text, Moment), Text>

pub type Names {
  by_name: Aliases = store.Table(),    // each name's column
  by_column: Aliases = store.Table(),  // each column's name
}

pub Names is store.Tables

pub fn Names.new() -> Names { Names {} }

pub fn Names.column_of(self, name: Str, at: Moment) -> Text {
  claim result == @column_for(name, at)

  look_up(@by_name, name, at)
}

pub fn Names.name_of(self, column: Str, at: Moment) -> Text {
  claim result == @name_for(column, at)

  look_up(@by_column, column, at)
}

fn look_up(aliases: Aliases, text: Str, at: Moment) -> Text {
  claim result == alias(aliases, text, at)

  for row in aliases.all().under(text).through((text, at)).reversed() { return row.value() }

  text
}

// From this time on, each of the names has the other's column.
pub fn Names.swap(edit self, one: Str, other: Str, at: Moment) {
  claim if (old self).end_by(at) {
    every name: Text {
      @column_for(name, at) == (old self).column_for(swapped(name, one, other), at)
    }
  }

  claim if (old self).end_by(at) and (old self).agree() { @agree() }

  swap_aliases(edit @by_column, @column_of(one, at), @column_of(other, at), at)
  swap_aliases(edit @by_name, one, other, at)
}

fn swap_aliases(edit aliases: Aliases, one: Str, other: Str, at: Moment) {
  claim if rows_end_by(old aliases, at) {
    every asked: Moment {
      every text: Text {
        alias(aliases, text, asked)
          == if asked < at {
            alias(old aliases, text, asked)
          } else {
            alias(old aliases, swapped(text, one, other), at)
          }
      }
    }
  }

  (first, second) = (look_up(aliases, one, at), look_up(aliases, other, at))
  aliases.insert((one, at), second)
  aliases.insert((other, at), first)
}

// This is `Table.all_changes`, for both tables.
pub fn Names.all_changes(
  self,
  before: Names,
  rule: fn((Text, Moment), Text?, Text?) -> Bool,
) -> Bool {
  @by_name.all_changes(before.by_name, rule) and @by_column.all_changes(before.by_column, rule)
}

// The rest is only for claims.

spec fn is_row_for(aliases: Aliases, key: (Text, Moment), text: Str, at: Moment) -> Bool {
  key.0 == text and key.1 <= at and aliases.row(key) is not none
}

spec fn last_row(aliases: Aliases, text: Str, at: Moment) -> (Text, Moment)? {
  opaque

  claim if result is some(key) { is_row_for(aliases, key, text, at) }
  claim every other: (Text, Moment) {
    if is_row_for(aliases, other, text, at) { result is some(key) and other.1 <= key.1 }
  }

  rows = aliases.entries()
  rows[try rows.find_last_where(row => is_row_for(aliases, row.0, text, at))].0
}

spec fn alias(aliases: Aliases, text: Str, at: Moment) -> Text {
  opaque

  if last_row(aliases, text, at) is some(key) and aliases.row(key) is some(other) {
    other
  } else {
    text
  }
}

pub spec fn Names.column_for(self, name: Str, at: Moment) -> Text { alias(@by_name, name, at) }

pub spec fn Names.name_for(self, column: Str, at: Moment) -> Text { alias(@by_column, column, at) }

pub spec fn swapped(text: Str, one: Str, other: Str) -> Text {
  if text == one { other } else if text == other { one } else { text }
}

// Rule 12: at every time, no two columns have the same name, and no two names the same column.
pub spec fn Names.agree(self) -> Bool {
  every at: Moment {
    every text: Text {
      @name_for(@column_for(text, at), at) == text and @column_for(@name_for(text, at), at) == text
    }
  }
}

spec fn rows_end_by(aliases: Aliases, at: Moment) -> Bool {
  every key: (Text, Moment) { key.1 <= at or aliases.row(key) is none }
}

pub spec fn Names.end_by(self, at: Moment) -> Bool {
  rows_end_by(@by_name, at) and rows_end_by(@by_column, at)
}

pub spec fn Names.match_through(self, other: Names, at: Moment) -> Bool {
  every key: (Text, Moment) {
    if key.1 <= at {
      @by_name.row(key) == other.by_name.row(key)
        and @by_column.row(key) == other.by_column.row(key)
    }
  }
}
