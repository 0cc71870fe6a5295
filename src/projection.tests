import ./sample { minute, plan, record }

const math: SectionKey = ("gym", "math")
const art: SectionKey = ("gym", "art")
const physics: SectionKey = ("lab", "physics")

fn span(from: Int, until: Int) -> Span { Span { from: minute(from), until: minute(until) } }
fn from_then_on(from: Int) -> Span { Span { from: minute(from), until: end_of_time } }

test "a room's break begins when its extra time ends" {
  var state = sample.school()
  plan(edit state, math, 0, 60, ["ann", "bo"])
  plan(edit state, art, 100, 30, ["ann"])
  expect project(state, minute(-30)).breaks("gym")
    == [span(-30, 0), span(90, 100), from_then_on(130)]
  expect project(state, minute(-30)).breaks("lab") == [from_then_on(-30)]
}

test "a late start eats the break, unless the break is kept" {
  var state = sample.school()
  plan(edit state, math, 0, 60, ["ann"])
  plan(edit state, art, 70, 30, ["cy"])
  expect project(state, minute(8)).breaks("gym") == [span(68, 70), from_then_on(100)]
  expect project(state, minute(9)).breaks("gym") == [from_then_on(100)]

  plan(edit state, math, 0, 60, ["ann"], break_minutes: 5)
  expect project(state, minute(9)).breaks("gym") == [span(69, 74), from_then_on(104)]
}

test "a pause moves the end by as long as it lasts" {
  var state = sample.school()
  plan(edit state, math, 0, 60, ["ann"])
  record(edit state, math, section => section.start([], minute(0)))
  record(edit state, math, section => section.pause(minute(20)))
  expect project(state, minute(25)).end(math) == minute(65)

  record(edit state, math, section => section.resume(minute(30)))
  expect project(state, minute(45)).end(math) == minute(70)
}

test "a room that overruns is expected to overrun by as much again, up to 15 minutes" {
  var state = sample.school()
  plan(edit state, math, 0, 60, ["ann"])
  record(edit state, math, section => section.start([], minute(0)))
  expect project(state, minute(63)).end(math) == minute(66)
  expect project(state, minute(100)).end(math) == minute(115)
}

test "a room waits for a pupil who has extra time elsewhere, unless they're absent there" {
  var state = sample.school()
  plan(edit state, math, 0, 60, ["ann", "bo"], break_minutes: 5)
  plan(edit state, physics, 70, 20, ["bo", "cy"])
  expect project(state, minute(0)).starts.get(physics) == minute(95)

  record(edit state, math, section => section.start(["bo"], minute(0)))
  expect project(state, minute(0)).starts.get(physics) == minute(70)
  expect project(state, minute(0)).end(math) == minute(60)
}

test "a break is kept after a section that has finished" {
  var state = sample.school()
  plan(edit state, math, 0, 60, ["ann"], break_minutes: 10)
  plan(edit state, art, 70, 30, ["cy"])
  record(edit state, math, section => section.start([], minute(0)))
  record(edit state, math, section => section.finish(["ann"], minute(68)))
  expect project(state, minute(69)).starts.get(art) == minute(78)
}
