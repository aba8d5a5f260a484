// Which name each field had at each time.
//
// A field's versions and edits are stored under its column, which never changes. Every possible
// name has a column, whether or not a field is defined there, and at first that's the name itself.
// A rename swaps the columns of two names. So the old name gets the empty column that the new one
// had, and is then like any name that was never used.
import server/store

// What a text stands for from each time on. Before its first row, it stands for itself.
type Aliases = store.Table<(Text, Moment), Text>

pub type Names {
  by_name: Aliases = store.Table(),    // each name's column
  by_column: Aliases = store.Table(),  // each column's name
}

pub Names is store.Tables

pub fn Names.new() -> Names { Names {} }

pub fn Names.column_of(self, name: Str, at: Moment) -> Text { look_up(@by_name, name, at) }

pub fn Names.name_of(self, column: Str, at: Moment) -> Text { look_up(@by_column, column, at) }

fn look_up(aliases: Aliases, text: Str, at: Moment) -> Text {
  for row in aliases.all().under(text).through((text, at)).reversed() { return row.value() }

  text
}

// From this time on, each of the names has the other's column.
pub fn Names.swap(edit self, one: Str, other: Str, at: Moment) {
  (first, second) = (@column_of(one, at), @column_of(other, at))
  @by_name.insert((one, at), second)
  @by_name.insert((other, at), first)
  @by_column.insert((second, at), one)
  @by_column.insert((first, at), other)
}

// This is `Table.all_changes`, for both tables.
pub fn Names.all_changes(
  self,
  before: Names,
  rule: fn((Text, Moment), Text?, Text?) -> Bool,
) -> Bool {
  @by_name.all_changes(before.by_name, rule) and @by_column.all_changes(before.by_column, rule)
}
