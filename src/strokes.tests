// Edits to one timeline, for tests that generate them. There are few days, so that they often meet.
import ./period { Period }
import ./timeline { Timeline }
import ./value { Value }

pub type FewDays = Int where 0 <= it < 8
pub data Stroke { one_end: FewDays, other_end: FewDays, flag: Bool? }

pub fn Stroke.period(self) -> Period {
  Period { from: min(@one_end, @other_end), through: max(@one_end, @other_end) }
}

pub fn Stroke.value(self) -> Value? { @flag.map(flag => Value.boolean(flag)) }

pub fn timeline_of(drawn: [Stroke]) -> Timeline {
  var values = Timeline()
  for stroke in drawn { values.set(stroke.period(), stroke.value()) }

  values
}
