// Bit n of `bits` says whether day n is in the set.
fn from_bits(bits: u8) -> Days {
  var found = Days()
  for day in 0..8 {
    if ((bits >> day) & 1) == 1 { found.push(Period { from: day, through: day }) }
  }

  found
}

expect from_bits(0b1101_1101).periods == [
  Period { from: 0, through: 0 },
  Period { from: 2, through: 4 },
  Period { from: 6, through: 7 },
]

test "an intersection has the days that both sets have" (one: u8, other: u8) {
  expect from_bits(one).intersection(from_bits(other)) == from_bits(one & other)
}

test "setting the days from one on leaves the earlier ones alone" (bits: u8, is_in: Bool) {
  for day in 0..8 {
    var changed = from_bits(bits)
    changed.set_from(day, is_in)
    later = u8(255) <<% day
    expect changed.has_no_end() == is_in
    expect changed.intersection(from_bits(255))
      == from_bits(if is_in { bits | later } else { bits & ~later })
  }
}
