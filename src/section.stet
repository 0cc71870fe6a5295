// One sitting of a test section, in one room.
import server/store
import ./names { Name, Time }

pub type Minutes = Int where 1 <= it <= 600
pub type BreakMinutes = Int where 0 <= it <= 120

// `minutes` is the standard time. `break_minutes` is the rest that follows however late it runs.
pub data Plan { title: Name, start: Time, minutes: Minutes, break_minutes: BreakMinutes }

pub type Seat = expected | testing | finished(Moment) | absent

// `seats` is by pupil.
pub type Section { pub readonly plan: Plan, pub readonly seats: Map<Text, Seat> }
pub Section is store.Row

pub fn Section.new(plan: Plan, pupils: [Text]) -> Section {
  var seats = Map<Text, Seat>()
  for pupil in pupils { seats[pupil] = :expected }
  Section { plan, seats }
}
