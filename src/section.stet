// One sitting of a test section, in one room.
import server/store
import ./names { Name, Time }
import ./state { ExtraPercent }

pub type Minutes = Int where 1 <= it <= 600
pub type BreakMinutes = Int where 0 <= it <= 120

// `minutes` is the standard time. `break_minutes` is the rest that follows however late it runs.
pub data Plan { title: Name, start: Time, minutes: Minutes, break_minutes: BreakMinutes }

pub fn Plan.rest(self) -> Duration { 1m * @break_minutes }

pub fn allowance(minutes: Minutes, extra_percent: ExtraPercent) -> Duration {
  1m * minutes * (100 + extra_percent) / 100
}

// One that's `released` was expected until a later section started, and that one has been removed.
pub type Seat = expected | testing | finished(Moment) | absent | released | moved

// A running section holds the time at which it would have started if it had never been paused. A
// paused one holds how long it had run.
pub type Phase = planned | running(Moment) | paused(Duration) | finished(Moment)

// A pause isn't a break, since the papers are still open.
pub fn Phase.is_under_way(self) -> Bool { self is :running(_) | :paused(_) }

// How a pupil's test stands at one moment. `minutes` is their standard time.
pub data Paper { minutes: Minutes, break_minutes: BreakMinutes, worked: Duration }

fn Plan.paper(self, worked: Duration) -> Paper {
  Paper { minutes: @minutes, break_minutes: @break_minutes, worked }
}

pub fn Paper.rest(self) -> Duration { 1m * @break_minutes }

// This is negative once they're past their time.
pub fn Paper.time_left(self, extra_percent: ExtraPercent) -> Duration {
  allowance(@minutes, extra_percent) - @worked
}

// `lead` is how much longer the pupil has worked than the section has run, so the two pause
// together.
pub data OwnClock { minutes: Minutes, break_minutes: BreakMinutes, lead: Duration }

// For a pupil who comes into a section that has run for that long.
fn Paper.clock(self, run: Duration) -> OwnClock {
  OwnClock { minutes: @minutes, break_minutes: @break_minutes, lead: @worked - run }
}

// `seats` is by pupil.
pub type Section {
  pub readonly plan: Plan,
  pub readonly seats: Map<Text, Seat>,
  pub readonly phase: Phase = :planned,
  // Once it has finished, the time that it will hold if it runs again. Older data has none.
  pub readonly ran_since: Moment? = none,
  // Those who came late or have moved here. The others keep the section's time.
  pub readonly own_clocks: Map<Text, OwnClock> = Map(),
  // Those who have a seat only because they moved here.
  pub readonly guests: Set<Text> = Set(),
  pub readonly is_opened_by_move: Bool = false,
  // Those who had finished, and whose stay was over when it ran again.
  pub readonly gone: Set<Text> = Set(),
}
  // A section is under way for just as long as anyone is testing, extra time included.
  claim @phase.is_under_way() == any _, seat in @seats { seat is :testing }

pub Section is store.Row

pub type Refusal =
  | already_started
  | not_running
  | not_paused
  | not_under_way
  | not_seated
  | not_testing
  | not_finished
  | not_absent
  | already_seated

pub fn Section.new(plan: Plan, pupils: [Text]) -> Section {
  claim every _, seat in result.seats { seat is :expected }
  claim every pupil: Text { result.seats.has(pupil) == pupils.has(pupil) }
  claim result.plan == plan and result.phase is :planned

  var seats = Map<Text, Seat>()
  for pupil in pupils { seats[pupil] = :expected }
  Section { plan, seats }
}

// It runs as soon as anyone joins it.
pub fn Section.for_move(plan: Plan) -> Section {
  Section { plan, seats: Map(), is_opened_by_move: true }
}

pub fn Section.is_testing(self, pupil: Str) -> Bool { @seats.get(pupil) is some(:testing) }

// A move isn't a start, for the room or for the pupil.
pub fn Section.was_started(self) -> Bool { @phase is not :planned and not @is_opened_by_move }

pub fn Section.was_started_by(self, pupil: Str) -> Bool {
  @seats.get(pupil) is some(:testing | :finished(_) | :moved) and not @guests.has(pupil)
}

// Returns when the section would have started if it had never been paused.
fn Section.since(self, now: Moment) -> Moment {
  match @phase {
    :planned => now
    :running(since) => since
    :paused(worked) => now - worked
    :finished(end) => @ran_since else min(@plan.start, end)
  }
}

// Only a pause stops this. It goes on after a finish, in case that was a mistake.
fn Section.time_run(self, now: Moment) -> Duration {
  max(if @phase is :paused(worked) { worked } else { now - @since(now) }, 0s)
}

pub fn Section.paper(self, pupil: Str, now: Moment) -> Paper {
  run = @time_run(now)
  own = @own_clocks.get(pupil) else return @plan.paper(run)
  Paper { minutes: own.minutes, break_minutes: own.break_minutes, worked: max(run + own.lead, 0s) }
}

// Whether `after` is `before`, except that some expected seats may have been released.
pub spec fn only_releases(before: Section, after: Section) -> Bool {
  after.plan == before.plan
    and after.phase == before.phase
    and after.ran_since == before.ran_since
    and identical(after.own_clocks, before.own_clocks)
    and identical(after.guests, before.guests)
    and after.is_opened_by_move == before.is_opened_by_move
    and identical(after.gone, before.gone)
    and every pupil: Text {
      after.seats.get(pupil) == before.seats.get(pupil)
        or before.seats.get(pupil) is some(:expected) and after.seats.get(pupil) is some(:released)
    }
}

pub fn Section.release(edit self, pupils: Set<Text>) {
  claim only_releases(old self, self)
  claim every pupil: Text {
    (@seats.get(pupil) is some(:expected))
      == ((old @seats).get(pupil) is some(:expected) and not pupils.has(pupil))
  }

  for pupil, edit seat in @seats {
    if seat is :expected and pupils.has(pupil) { seat = :released }
  }
}

pub fn Section.start(edit self, absent: [Text], now: Moment) {
  // Nobody with a seat is left out of the test unless they're listed as absent.
  claim if succeeds {
    every pupil: Text {
      @is_testing(pupil) == ((old @seats).has(pupil) and not absent.has(pupil))
    }
  }

  if @phase is not :planned { fail Refusal.already_started }
  if not absent.all(pupil => @seats.has(pupil)) { fail Refusal.not_seated }

  for pupil, edit seat in @seats {
    seat = if absent.has(pupil) { :absent } else { :testing }
  }

  @phase = if @seats.any((_, seat) => seat is :testing) { :running(now) } else { :finished(now) }
}

pub fn Section.pause(edit self, now: Moment) {
  :running(since) = @phase else fail Refusal.not_running
  @phase = :paused(max(now - since, 0s))  // The machine's clock may have been set back.
}

pub fn Section.resume(edit self, now: Moment) {
  :paused(worked) = @phase else fail Refusal.not_paused
  @phase = :running(now - worked)
}

// Whether those pupils now have that seat, and no other has changed.
pub spec fn sets_seats(before: Section, after: Section, pupils: [Text], seat: Seat) -> Bool {
  every pupil: Text {
    after.seats.get(pupil) == if pupils.has(pupil) { some(seat) } else { before.seats.get(pupil) }
  }
}

// The section finishes with its last pupil, and runs again if anyone is then set testing.
fn Section.set_seats(edit self, pupils: [Text], seat: Seat, now: Moment) {
  claim sets_seats(old self, self, pupils, seat)
  claim if seat is :testing and not pupils.is_empty() { @time_run(now) == (old self).time_run(now) }

  since = @since(now)
  for pupil in pupils { @seats[pupil] = seat }
  if not @seats.any((_, it) => it is :testing) {
    @phase = :finished(now)
    @ran_since = since
  } else if not @phase.is_under_way() {
    @phase = :running(since)
  }
}

// Whether a running section's clocks all go on as they would have, so that a finish can be undone
// at any time.
spec fn leaves_clocks_running(before: Section, after: Section) -> Bool {
  if before.phase is :running(_) {
    every pupil: Text {
      every then: Moment { after.paper(pupil, then) == before.paper(pupil, then) }
    }
  }
}

pub fn Section.finish(edit self, pupils: [Text], now: Moment) {
  // Whoever isn't named goes on testing.
  claim every pupil: Text {
    if (old self).is_testing(pupil) and not pupils.has(pupil) { @is_testing(pupil) }
  }

  // It's refused only if nobody is named, or someone who isn't testing. Otherwise all of them
  // finish.
  claim succeeds
    == (not pupils.is_empty() and every pupil in pupils { (old self).is_testing(pupil) })
  claim if succeeds {
    every pupil in pupils { @seats.get(pupil) == some(:finished(now)) }
  }

  claim leaves_clocks_running(old self, self)

  if not @phase.is_under_way() { fail Refusal.not_under_way }
  if pupils.is_empty() or not pupils.all(pupil => @is_testing(pupil)) { fail Refusal.not_testing }

  @set_seats(pupils, :finished(now), now)
}

// Records that everyone who has finished has left the room.
pub fn Section.see_off(edit self) {
  claim every pupil: Text {
    @gone.has(pupil) == ((old @gone).has(pupil) or @seats.get(pupil) is some(:finished(_)))
  }

  claim every pupil: Text {
    every then: Moment { @paper(pupil, then) == (old self).paper(pupil, then) }
  }

  for pupil, seat in @seats {
    if seat is :finished(_) { @gone.add(pupil) }
  }
}

// A pupil's clock isn't stopped by their finish, so there's nothing to put back.
pub fn Section.reopen(edit self, pupils: [Text], now: Moment) {
  claim succeeds
    == (not pupils.is_empty()
      and every pupil in pupils { (old @seats).get(pupil) is some(:finished(_)) })
  claim if succeeds { sets_seats(old self, self, pupils, :testing) }

  claim every pupil: Text { @paper(pupil, now) == (old self).paper(pupil, now) }

  // Just those who are named come back.
  claim if succeeds {
    every pupil: Text {
      @gone.has(pupil) == ((old @gone).has(pupil) and not pupils.has(pupil))
    }
  }

  if pupils.is_empty() or not pupils.all(pupil => @seats.get(pupil) is some(:finished(_))) {
    fail Refusal.not_finished
  }

  for pupil in pupils { _ = @gone.swap_remove(pupil) }
  @set_seats(pupils, :testing, now)
}

// Whether those pupils now have their own clocks, and nobody has lost one.
spec fn gives_clocks(before: Section, after: Section, pupils: [Text]) -> Bool {
  every pupil: Text {
    after.own_clocks.has(pupil) == (pupils.has(pupil) or before.own_clocks.has(pupil))
  }
}

pub fn Section.seat_late(edit self, pupils: [Text], now: Moment) {
  claim succeeds
    == (not pupils.is_empty()
      and every pupil in pupils { (old @seats).get(pupil) is some(:absent) })
  claim if succeeds { sets_seats(old self, self, pupils, :testing) }

  claim if succeeds { gives_clocks(old self, self, pupils) }

  // They have their full time from now.
  claim if succeeds {
    every pupil in pupils {
      @paper(pupil, now).worked == 0s and @paper(pupil, now).minutes == @plan.minutes
    }
  }

  if pupils.is_empty() or not pupils.all(pupil => @seats.get(pupil) is some(:absent)) {
    fail Refusal.not_absent
  }

  clock = @plan.paper(0s).clock(@time_run(now))
  for pupil in pupils { @own_clocks[pupil] = clock }
  @set_seats(pupils, :testing, now)
}

spec fn has_same_starts(before: Section, after: Section) -> Bool {
  after.plan == before.plan
    and after.was_started() == before.was_started()
    and every pupil: Text { after.was_started_by(pupil) == before.was_started_by(pupil) }
}

// Returns the papers that those pupils take with them.
pub fn Section.leave(edit self, pupils: [Text], now: Moment) -> Map<Text, Paper> {
  claim succeeds
    == (not pupils.is_empty() and every pupil in pupils { (old self).is_testing(pupil) })
  claim if succeeds {
    sets_seats(old self, self, pupils, :moved) and has_same_starts(old self, self)
  }

  claim if succeeds {
    every pupil: Text {
      result.get(pupil) == if pupils.has(pupil) { some((old self).paper(pupil, now)) } else { none }
    }
  }

  claim leaves_clocks_running(old self, self) and identical(@own_clocks, old @own_clocks)

  if pupils.is_empty() or not pupils.all(pupil => @is_testing(pupil)) { fail Refusal.not_testing }

  var papers = Map<Text, Paper>()
  for pupil in pupils { papers[pupil] = @paper(pupil, now) }
  @set_seats(pupils, :moved, now)
  papers
}

pub fn Section.join(edit self, papers: Map<Text, Paper>, now: Moment) {
  claim succeeds == every pupil, _ in papers { (old @seats).get(pupil) is none | some(:moved) }
  claim if succeeds { sets_seats(old self, self, papers.keys(), :testing) }
  claim if succeeds and ((old @phase).is_under_way() or old @is_opened_by_move) {
    has_same_starts(old self, self)
  }

  claim if succeeds { gives_clocks(old self, self, papers.keys()) }
  claim if succeeds {
    every pupil, paper in papers {
      if paper.worked >= 0s { @paper(pupil, now) == paper }
    }
  }

  pupils = papers.keys()
  if not pupils.all(pupil => @seats.get(pupil) is none | some(:moved)) {
    fail Refusal.already_seated
  }

  run = @time_run(now)
  for pupil, paper in papers {
    invariant every it: Text {
      @guests.has(it)
        == ((old @guests).has(it) or papers.has(it) and not _rest.has(it) and not @seats.has(it))
    }

    invariant every it, its in papers {
      _rest.has(it) or @own_clocks.get(it) == some(its.clock(run))
    }

    if not @seats.has(pupil) { @guests.add(pupil) }
    @own_clocks[pupil] = paper.clock(run)
  }

  @set_seats(pupils, :testing, now)
}
