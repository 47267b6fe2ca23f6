// A follow-up pattern, which says how to get in touch on which working days. A form shows the
// message that follows each `where`.
import json { Json }

// These keep a plan small enough to draw. Sixty working days is about three months.
pub const max_days = 60
pub const max_steps = 20

pub table Channel | label: Str {
  call            | "Call"
  email           | "Email"
  message         | "Message"
  visit           | "Visit"
}

// The day of the start is day 1.
pub type StepDay = Int where 1 <= it <= max_days, "Choose a working day from 1 to 60."

// A step's position in its pattern, from 0.
pub type StepIndex = Int where 0 <= it < max_steps

pub type Hint = Text where it.char_count() <= 120, "Keep the hint to 120 characters."

pub data Step { day: StepDay, channel: Channel = :call, hint: Hint = "" }

pub type Steps = List<Step>
  where 1 <= it.size <= max_steps and it[0].day == 1 and are_in_order(it),
    "A pattern has 1 to 20 steps in order, and begins on day 1."

// Two steps may share a day, as a call and an email often do.
pub fn are_in_order(steps: [Step]) -> Bool {
  claim result == every i in 1..steps.size { steps[i - 1].day <= steps[i].day }

  for i in 1..steps.size {
    if steps[i - 1].day > steps[i].day { return false }
  }

  true
}

pub type PatternName = Text
  where not it.is_blank() and it.char_count() <= 60, "Enter a name of up to 60 characters."

pub data Pattern { name: PatternName, steps: Steps }

// The team may see all of a saved pattern, and a lead sets all of it.
pub Pattern is Json

// A pattern as it's typed. Its steps may be in any order, so the form never has to move its rows.
pub data TypedPattern { name: PatternName, steps: TypedSteps }

pub type TypedSteps = List<Step>
  where it.size <= max_steps and it.any(step => step.day == 1),
    "A pattern has 1 to 20 steps, and begins on day 1."

pub fn Pattern.as_typed(self) -> TypedPattern { TypedPattern { name: @name, steps: @steps } }

// Steps that share a day stay in the order that they were typed.
pub fn TypedPattern.in_order(self) -> Pattern {
  claim result.name == @name and is_permutation(result.steps, @steps)

  Pattern { name: @name, steps: @steps.sorted_by(step => step.day) }
}

pub fn Pattern.last_day(self) -> StepDay { @steps[@steps.size - 1].day }

pub fn Pattern.steps_on(self, day: Int) -> Int { @steps.count(step => step.day == day) }

// How many steps a start on the working day `start` puts on `day`.
pub spec fn Pattern.lands_on(self, day: Int, start: Int) -> Int {
  @steps.count(step => start + step.day - 1 == day)
}
