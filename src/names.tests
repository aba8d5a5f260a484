type Letter = a | b | c | d

test "names and columns match a list that's swapped, at every time" (
  swaps: List<(Letter, Letter)>,
) {
  var names = Names(), columns: List<Letter> = copy Letter.all, versions = List<List<Letter>>()
  versions.push(columns)
  for (one, other) in swaps {
    if one == other { continue }

    names.swap(one.name, other.name, Moment.from_seconds(versions.size))
    columns.swap(Int(one), Int(other))
    versions.push(columns)
  }

  for second, version in versions {
    at = Moment.from_seconds(second)
    for letter in Letter.all {
      column = version[Int(letter)].name
      expect names.column_of(letter.name, at) == column and names.name_of(column, at) == letter.name
    }
  }
}
