// What an administrator says about a field.
import json { Json }

// Lower case only, so that two fields never differ just in case.
pub type FieldName = Text
  where 1 <= it.size <= 64 and it.bytes.all(byte => byte is 'a'..='z' | '0'..='9' | '_'),
    "must be 1 to 64 lower-case letters, digits or underscores"

// What a field's values are. A `person` is the id of another staff record.
pub type Kind = text | number | date | boolean | person
pub Kind is Json

pub data Field {
  kind: Kind,
  required: Bool = false,
  unique: Bool = false,
  reporting_line: Bool = false,
}

// Every office has this field, which says on which days a person is employed.
pub const employed = "employed"
pub const employed_field = Field { kind: :boolean }
