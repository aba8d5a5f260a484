import ./strokes { Stroke, timeline_of }

test "the days that pass two tests come in periods that are as long as they can be" (
  one: List<Stroke>,
  other: List<Stroke>,
) {
  (first, second, all) =
    (timeline_of(one), timeline_of(other), Days.of(Period { from: 1, through: 8 }))
  among = passing_days(first, all, [:lacks_key(none)])
  found = passing_days(second, among, [:lacks_key("true")])

  passing = List
    .filled_by(8, at => 1 + at)
    .filter(day => first.value_on(day) is not none and second.value_on(day) != Value.boolean(true))
  expect found.periods.map(period => (Int(period.from), Int(period.through)))
    == passing.filter(day => not passing.has(day - 1)).map(from => {
      var through = from
      while passing.has(through + 1) { through += 1 }
      (from, through)
    })
}
