// Why a change, or a new mark on a field, is refused.
import ./period { Day }

pub table Problem | message: Str {
  missing_value   | "a required field would have no value on a day when the person is employed"
  duplicate_value | "two people would have the same value of a unique field"
  reporting_loop  | "someone would report to themselves"
}

// `on` is one day on which the rule would be broken, and `people` are those who would break it.
pub data Violation { problem: Problem, field: Text, on: Day, people: List<Text> }
