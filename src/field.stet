// What an administrator says about a field.
import error
import json { Json }

// Lower case only, so that two fields never differ just in case.
pub type FieldName = Text
  where 1 <= it.size <= 64 and it.bytes.all(byte => byte is 'a'..='z' | '0'..='9' | '_'),
    "must be 1 to 64 lower-case letters, digits or underscores"

// What a field's values are. A `person` is the id of another staff record.
pub type Kind = text | number | date | boolean | person
pub Kind is Json

pub data Field {
  kind: Kind,
  required: Bool = false,
  unique: Bool = false,
  reporting_line: Bool = false,
}

// Fails if the field has a mark that its kind can't have.
pub fn Field.check_kind(self) {
  error.check(
    @kind == :person or not @reporting_line,
    "only a field of people can be a reporting line",
  )
}

// Some of the three marks.
pub data Marks { required: Bool = false, unique: Bool = false, reporting_line: Bool = false }

pub fn Field.marks(self) -> Marks {
  Marks { required: @required, unique: @unique, reporting_line: @reporting_line }
}

// A change to a field. A name or a mark that's left out stays as it is.
pub data Amendment {
  name: FieldName? = none,
  required: Bool? = none,
  unique: Bool? = none,
  reporting_line: Bool? = none,
}

pub Amendment is Json { null_is_none = false }

pub fn Amendment.name_after(self, name: Str) -> Text {
  claim if @name is some(sent) { result == sent } else { result == name }

  @name else name
}

pub fn Amendment.applied_to(self, was: Field) -> Field {
  claim result.kind == was.kind
    and is_as_sent(result.required, @required, was.required)
    and is_as_sent(result.unique, @unique, was.unique)
    and is_as_sent(result.reporting_line, @reporting_line, was.reporting_line)

  Field {
    kind: was.kind,
    required: @required else was.required,
    unique: @unique else was.unique,
    reporting_line: @reporting_line else was.reporting_line,
  }
}

spec fn is_as_sent(is_on: Bool, sent: Bool?, was_on: Bool) -> Bool {
  if sent is some(wanted) { is_on == wanted } else { is_on == was_on }
}

// Marks that stay are obeyed already, and checking one again can hold up other writes for long. But
// a field that's already unique may hold old duplicates, and sending that mark is how to find them.
pub fn Amendment.marks_to_check(self, was: Field) -> Marks {
  Marks {
    required: @required == true and not was.required,
    unique: @unique == true,
    reporting_line: @reporting_line == true and not was.reporting_line,
  }
}

// Every office has this field, which says on which days a person is employed.
pub const employed = "employed"
pub const employed_field = Field { kind: :boolean }
