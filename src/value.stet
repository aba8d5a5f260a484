// What a field can hold.
import time { Date }

pub type Number = Decimal(4)

// There's a case for each `field.Kind`.
pub type Value = text(Text) | number(Number) | date(Date) | boolean(Bool) | person(Text)
