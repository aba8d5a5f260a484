// The route that finds people by their values.
import error
import json { Json, RawJson }
import tasks
import time { Date }
import server/http { Request }
import server/verbs { Verbs }
import ./access { Auditor }
import ./days { Days }
import ./field { Field, FieldName, Kind }
import ./input { Place }
import ./knowledge { Known }
import ./period { Period }
import ./query { Only }
import ./refusals { bad_input }
import ./search { Search, Test }
import ./state { database, State, Paging, SearchTag, Snapshot }
import ./value { Value, values_json }

// The room for a search's periods. README.md says how many that is.
const max_memory = 512 << 20

pub fn add_routes(edit router: http.Router<Text>) {
  // The request's own limit is higher, so that a search that's stopped can still be refused.
  router.with(http.Options { memory: max_memory + (64 << 20) }, group => {
    group.write("POST /search", list_matches)  // It's a `write` because of `Known.seal`.
  })
}

// Whether a request is for that route, which only reads although it's a POST.
pub fn is_search(request: Request) -> Bool { request.path == "/search" }

// Runs a search, and refuses it if its periods don't fit.
fn within_memory<Answer: Copy + Owned>(
  memory: Size,
  run: concurrent fn() -> Answer fails error.Error,
) -> Answer {
  tasks.isolated(limits: tasks.Limits { memory }, run) catch tasks.StopReport(report) {
    if report.reason == :panic { fail error.other("a search panicked") }
    if report.reason != :memory or report.out_of_shared_memory {
      fail error.unavailable("a search was stopped")
    }

    fail error.new(422, "this has too many periods, so search fewer days", code: "too_many_periods")
  }
}

data Searched { on: Date?, from: Date?, through: Date? }
Searched is http.Query { null_is_none = false }

fn Searched.to_period(self, today: Date) -> Period {
  if @on is not none and (@from is not none or @through is not none) {
    fail bad_input("on", "can't go with `from` or `through`")
  }

  if @from is some(first) {
    return input.read_period(first, @through, Place { name: "through" })
  }

  if @through is not none { fail bad_input("through", "can't go without `from`") }

  day = (@on else today).day_number()
  Period { from: day, through: day }
}

// A test that's left out is none, and one that's null isn't.
data SentCondition {
  field: FieldName,
  equals: RawJson?,
  is_not: RawJson?,
  contains: RawJson?,
  at_least: RawJson?,
  at_most: RawJson?,
  under: RawJson?,
}

SentCondition is Json { equals as "is" }

type SentConditions = List<SentCondition> where 1 <= it.size <= 10, "must have 1 to 10 conditions"

data SentSearch { conditions: SentConditions }
SentSearch is Json { conditions as "where" }

table TestName | label: Str {
  equals       | "is"
  is_not       | "is_not"
  contains     | "contains"
  at_least     | "at_least"
  at_most      | "at_most"
  under        | "under"
}

fn suits(test: TestName, defined: Field) -> Bool {
  match test {
    :equals | :is_not => true
    :contains => defined.kind == :text
    :at_least | :at_most => defined.kind is :number | :date
    :under => defined.reporting_line
  }
}

// A condition that has just one test. `path` is where it is in the request's body.
data Question { path: Text, field: Text, test: TestName, operand: RawJson }

fn SentCondition.to_question(self, path: Str) -> Question {
  questions = TestName.all.filter_map(test => {
    operand = try match test {
      :equals => @equals
      :is_not => @is_not
      :contains => @contains
      :at_least => @at_least
      :at_most => @at_most
      :under => @under
    }

    Question { path, field: @field, test, operand }
  })

  [only] = questions else fail bad_input(path, "must have exactly one test")
  only
}

// Fails unless the field was known, and the test suited it.
fn Question.add_to(self, edit wanted: Search, known: Snapshot) {
  defined = known.field(@field) else fail bad_input("{@path}.field", "isn't a known field")
  if not suits(@test, defined) { fail @place().refusal("doesn't suit the field") }

  test: Test = match @test {
    :equals => :has_key(@key(known, defined.kind))
    :is_not => :lacks_key(@key(known, defined.kind))
    :contains => :key_contains(@value(known, defined.kind).key())
    :at_least => :at_least(@value(known, defined.kind))
    :at_most => :at_most(@value(known, defined.kind))
    :under => return wanted.heads.get_or_insert(@field, []).push(@value(known, :person).key())
  }

  wanted.tests.get_or_insert(@field, []).push(test)
}

// Returns none for a null.
fn Question.key(self, known: Snapshot, kind: Kind) -> Text? {
  given = try input.read_value_or_null(kind, @operand, @place())
  if given is :person(id) { input.check_person(id, known, @place()) }
  given.key()
}

fn Question.value(self, known: Snapshot, kind: Kind) -> Value {
  given = input.read_value(kind, @operand, @place())
  if given is :person(id) { input.check_person(id, known, @place()) }
  given
}

// Returns where the operand is in the request's body.
fn Question.place(self) -> Place { Place { path: @path, name: @test.label } }

// This goes into each cursor's tag, so a change to it would refuse the cursors that clients hold.
fn Question.line(self) -> Text { "{@field} {@test.label} {@operand.text()}\n" }

data PeriodReply { from: Date, through: Date? }
PeriodReply is Json { writes_null = true }

data Match { id: Text, periods: List<PeriodReply>, values: Map<Text, RawJson> }

fn Match.new(known: Snapshot, id: Str, matched: Days) -> Match {
  periods = matched.periods.map(period => {
    PeriodReply { from: period.first_date(), through: period.last_date() }
  })

  Match { id, periods, values: values_json(known.values_on(id, matched.periods[0].from)) }
}

data MatchesReply {
  known_at: Moment,
  from: Date,
  through: Date?,
  total: Int??,  // It's left out after the first page.
  people: List<Match>,
  next: Text?,
}

MatchesReply is Json { writes_null = true }

fn list_matches(
  caller: Auditor,
  _: Only<Searched, Known, Paging>,
  request: Request,
  asked: Searched,
  known: Known,
  paging: Paging,
  sent: SentSearch,
) -> MatchesReply {
  claim before State.as_known_at(_, at) { last Known.seal returned sealed and at == sealed }

  // Rule 10. These are the only ways to add a row.
  claim State.record never called
    and State.define_field never called
    and State.amend_field never called

  // What's wrong at any time of knowledge is refused before the seal, so that it saves nothing.
  searched = asked.to_period(time.date(Clock.now()))
  questions =
    List.filled_by(sent.conditions.size, at => sent.conditions[at].to_question("where[{at}]"))
  tag = SearchTag(questions.map(question => question.line()).join(""))
  among_people = tag.remove_from(paging)
  database.state().check_cursor(:people, among_people)

  known_at = known.seal(caller)
  within_memory(max_memory, () => database.read(request, state => {
    snapshot = state.as_known_at(known_at)
    var wanted = Search {}
    for question in questions { question.add_to(edit wanted, snapshot) }

    found = wanted.find(snapshot, searched)
    page = snapshot.people_page<Match>(among_people, id => Match(snapshot, id, try found.get(id)))
    MatchesReply {
      known_at,
      from: searched.first_date(),
      through: searched.last_date(),
      total: if paging.cursor.is_empty() { some(some(found.size)) } else { none },
      people: page.items,
      next: page.next.map(cursor => tag.add_to(cursor)),
    }
  }))
}
