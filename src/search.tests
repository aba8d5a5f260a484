type FewDays = Int where 0 <= it < 8
data Stroke { one_end: FewDays, other_end: FewDays, value: Bool? }

fn drawn(strokes: [Stroke]) -> Timeline {
  var values = Timeline()
  for Stroke { one_end, other_end, value } in strokes {
    period = Period { from: min(one_end, other_end), through: max(one_end, other_end) }
    values.set(period, value.map(flag => Value.boolean(flag)))
  }

  values
}

test "the days that pass two tests come in periods that are as long as they can be" (
  one: List<Stroke>,
  other: List<Stroke>,
) {
  (first, second, all) = (drawn(one), drawn(other), Days.of(Period { from: 1, through: 8 }))
  among = passing_days(first, all, [:lacks_key(none)])
  found = passing_days(second, among, [:lacks_key("true")])

  passing = List
    .filled_by(8, at => 1 + at)
    .filter(day => first.value_on(day) is not none and second.value_on(day) != Value.boolean(true))
  expect found.periods.map(period => (Int(period.from), Int(period.through)))
    == passing.filter(day => not passing.has(day - 1)).map(from => {
      var through = from
      while passing.has(through + 1) { through += 1 }
      (from, through)
    })
}
