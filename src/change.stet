// What a clerk enters.
import ./period { Period }
import ./value { Value }

// Gives a person's field this value, or none, on each day of the period.
pub data Edit { person: Text, field: Text, period: Period, value: Value? }

// Edits that are recorded together or not at all. They apply in order.
pub data Change { new_people: List<Text> = [], edits: List<Edit>, reason: Text? = none }
