test "the clashes cover just the days on which each person shares a value" {
  // Each of three people has one of two values, or none, on each of three days.
  for office in 0..3.pow(9) {
    cell = List.filled_by(9, at => office / 3.pow(at) % 3)
    timelines = List.filled_by(3, holder => {
      var values = Timeline()
      for day in 0..3 {
        desk = cell[3 * holder + day]
        if desk > 0 {
          values.set(Period { from: day, through: day }, :person("p{desk}"))
        }
      }

      values
    })

    var holdings = Holdings(Period { from: 0, through: 2 })
    for values in timelines { holdings.add(values) }
    clashes = holdings.find_clashes()
    for at, desk in cell {
      (holder, day) = (at / 3, at % 3)
      is_shared = desk > 0 and [0, 1, 2].count(other => cell[3 * other + day] == desk) > 1
      expect is_shared
        == clashes.any(clash => clash.period.has(day) and [clash.one, clash.other].has(holder))
    }
  }
}
