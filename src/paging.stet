// Which page of a list is asked for, and which cursors each list takes. It's a part of state
// because only the tables can tell whether a cursor is theirs.
part of state

// Which page of a list a client wants. `cursor` is the `next` of the page before it.
pub data Paging is http.Query { cursor: Text = "", limit: PageSize = 50 }
type PageSize = Int where 1 <= it <= 200

// `name` is the field's name at `known_at`, or else now.
pub type PagedList = people | history | field_history(person: Str, name: Str, known_at: Moment?)

// Fails unless the cursor is empty or is one of this list's, at whatever time of knowledge. Call it
// before `Known.seal`, so that a refusal saves nothing.
pub fn State.check_cursor(self, list: PagedList, paging: Paging) {
  if paging.cursor.is_empty() { return }

  is_read = match list {
    :people => moves_on(@people.all(), paging.cursor)
    :history => moves_on(@edits.all_by(it => it.recorded_order), paging.cursor)
    :field_history(person, name, known_at) => {
      column = @names.column_of(name, known_at else @sealed_through)
      moves_on(@edits.all().under((person, column)), paging.cursor)
    }
  }

  if not is_read {
    fail bad_input("cursor", "must be the `next` of a page of this list")
  }
}

// The store takes a cursor that it can't read for the first page. No row is ever removed, so one
// that it can read always leads past the first row.
fn moves_on<K: store.SavedKey + Equal, V: Copy + Owned, O: store.Order<K, V, store.InMemory>>(
  rows: store.Iter<K, V, store.InMemory, O>,
  cursor: Str,
) -> Bool {
  rows.page<K>(cursor, 1, (key, _) => key).items != rows.page<K>("", 1, (key, _) => key).items
}

// A search's cursor is one for the list of people, after a tag that tells it from other lists'.
pub type SearchTag { prefix: Text }

// `conditions` has to be the same text for each page of one search.
pub fn SearchTag.new(conditions: Str) -> SearchTag {
  SearchTag { prefix: "{crc.crc32(0, conditions).hex(8)}-" }
}

pub fn SearchTag.add_to(self, cursor: Str) -> Text { "{@prefix}{cursor}" }

// Returns the same page of the list of people, and fails if the cursor is another search's.
pub fn SearchTag.remove_from(self, paging: Paging) -> Paging {
  if paging.cursor.is_empty() { return paging }

  rest = paging.cursor.strip_prefix(@prefix) else ""
  if rest.is_empty() {
    fail bad_input("cursor", "must be the `next` of a page of this search")
  }

  Paging { ..paging, cursor: rest }
}
