// Plain values that several tests build. None of these needs a server.
import calls { Edit }
import time { Date }
import ../../share/pattern { Pattern, Step, StepDay, TypedPattern }
import ../callback { Callback }
import ../days_off { NewBreak }

// March 1, 2027 is a Monday, and is the day on which scenes start.
pub fn march(day: Int) -> Date {
  Date.of(2027, 3, 1)?.plus_days(day - 1) else panic("not a date")
}

// A break from one day of March to another.
pub fn days(first: Int, last: Int) -> NewBreak {
  NewBreak { first: march(first), last: march(last), reason: "" }
}

pub fn promised_for(day: Int) -> Callback { Callback { revision: "1", promised: march(day) } }

// A pattern with a call on each of these days.
pub fn calls_on(step_days: [StepDay]) -> Pattern {
  Pattern { name: "Calls", steps: step_days.map(day => Step { day }) }
}

pub fn pattern_edit(was: Pattern, edited: Pattern) -> Edit<TypedPattern> {
  Edit.of(was.as_typed(), edited.as_typed())
}
