// The rows that the server saves. A form shows the message that follows each `where`.
import time
import server/store
import ../share/singapore
import ./contents { Contents }
import ./volumes { Volume }

pub type UserName = Text
  where not it.is_blank() and it.char_count() <= 100, "Enter a name of up to 100 characters."

pub type Name = Text
  where not it.is_blank() and it.char_count() <= 60, "Enter a name of up to 60 characters."

pub type Caption = Text where it.char_count() <= 120, "Keep this to 120 characters."

// A place in the plant where water is sampled. Its first edit sets `original_name` (see Ask).
pub data Point {
  name: Name,
  description: Caption,
  is_retired: Bool = false,
  original_name: Name? = none,
}

// A kind of bottle, such as sterile or acid-preserved.
pub data Kind { name: Name, is_retired: Bool = false }

// The kind that every laboratory starts with. Rows from before there were kinds are read as having
// it, so neither of these can ever change.
pub const general_id = "general"
pub const general_name = "General"

pub type Hours = Int where 1 <= it <= 8_760, "Enter a whole number of hours, from 1 to 8,760."
pub type Unit = Text where it.char_count() <= 20, "Keep the unit to 20 characters."

// The age limit for each kind of bottle that a test takes, by the kind's id.
pub type Limits = Map<Text, Hours>

// A test that the laboratory offers. `unit` is that of its results. Its first edit sets
// `original_name` (see Ask).
pub data Method {
  name: Name,
  volume: Volume,
  limits: Limits,
  unit: Unit,
  is_retired: Bool = false,
  original_name: Name? = none,
} where limits.size > 0

pub Method is store.Row {
  version = 2

  fn upgrade(take was: MethodV1) -> Method {
    claim result.limits.size == 1 and result.limits.get(general_id) == was.max_age_hours

    var limits: Limits = Map()
    limits[general_id] = was.max_age_hours
    Method {
      name: was.name,
      volume: was.volume,
      limits,
      unit: was.unit,
      is_retired: was.is_retired,
      original_name: was.original_name,
    }
  }
}

// A test as it was saved before there were kinds.
data MethodV1 {
  name: Name,
  volume: Volume,
  max_age_hours: Hours,
  unit: Unit,
  is_retired: Bool = false,
  original_name: Name? = none,
}

pub MethodV1 is store.Row

pub type Label = Text
  where not it.is_blank() and it.char_count() <= 24, "Enter a label of up to 24 characters."

// A sample that the laboratory has kept. `label` is what's written on it.
pub data Bottle {
  label: Label,
  kind_id: Text = general_id,
  point_id: Text,
  collected_at: Moment,
  shelf: Caption,
  contents: Contents,
  is_discarded: Bool = false,
}

pub fn Bottle.day(self) -> time.Date { singapore.day_of(@collected_at) }

// A bench note, or a line of history, whose `text` follows the author's name.
pub data Entry { author_id: Text, at: Moment, text: Text }

pub type Remark = Text where it.char_count() <= 2_000, "Keep this to 2,000 characters."

pub type Reason = Text
  where not it.is_blank() and it.char_count() <= 2_000, "Say why, in up to 2,000 characters."

// A result is text, since it may be "< 0.5" or "Not detected".
pub type Reading = Text
  where not it.is_blank() and it.char_count() <= 40, "Enter a result of up to 40 characters."

// What a request's test and sampling point are called.
pub data Names { method: Name, point: Name }

// What was asked for, and by whom. `day` is when the water was sampled, in Singapore. `names` are
// those that it was asked under. A request that was saved before they were kept has none, and goes
// by the original names of its test and point.
pub data Ask {
  asker_id: Text,
  at: Moment,
  method_id: Text,
  point_id: Text,
  day: time.Date,
  question: Remark,
  is_urgent: Bool,
  names: Names? = none,
}

pub data Portion { bottle_id: Text, volume: Volume }

// A test that has begun. `start_by` is its bottle's time plus the limit that it began with, so it
// moves if that time is corrected, and stays if the test's limit is changed. `kind_name` is what
// its bottle's kind was called when it began.
pub data Run {
  portion: Portion,
  started_at: Moment,
  start_by: Moment,
  kind_name: Name = general_name,
}

pub data Finding { value: Reading, unit: Unit, comment: Remark }

pub fn Finding.text(self) -> Text { "{@value} {@unit}".trim() }

pub type Stage =
  | waiting
  | accepted(portion: Portion)
  | started(run: Run)
  | reported(run: Run, finding: Finding)
  | declined(reason: Remark)
  | canceled(run: Run?, reason: Remark)

pub data Request { ask: Ask, stage: Stage = :waiting }

// The water that's set aside for a test that hasn't begun.
pub fn Stage.promise(self) -> Portion? {
  if self is :accepted(portion) { portion } else { none }
}

// This is none unless the test has begun.
pub fn Stage.run(self) -> Run? {
  match self {
    :started(run) | :reported(run, _) => run
    :canceled(run, _) => run
    :waiting | :accepted(_) | :declined(_) => none
  }
}

pub fn Stage.finding(self) -> Finding? {
  if self is :reported(_, finding) { finding } else { none }
}

// The water that's been promised or used.
pub fn Stage.portion(self) -> Portion? { @promise() else @run()?.portion }

pub fn Stage.is_open(self) -> Bool { self is :waiting | :accepted(_) | :started(_) }
