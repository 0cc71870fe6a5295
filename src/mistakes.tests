// A section is started on the wrong day, and the office puts that right.
import tasks
import server/scenarios
import ./scenes { School, log_in, section_form, set_clock, with_school, with_server }

const friday = "2027-03-05"

fn School.plan_math(self) { @plan("gym/math", "09:00", 60, ["ann", "bo"]) }
fn School.plan_quiz(self, pupils: List<Text> = ["ann"]) { @plan("lab/quiz", "11:00", 30, pupils) }

// Math and the quiz are planned for Monday, and nobody has extra time.
fn with_monday(scene: fn(School)) {
  with_school(school => {
    set_clock("08:00")
    expect school.office.put("/pupils/bo", `{"name":"Bo","extra_percent":0}`).status() == 200
    expect school.office.put("/pupils/ed", `{"name":"Ed"}`).status() == 200
    school.plan_math()
    school.plan_quiz()
    scene(school)
  })
}

fn School.run_too_soon(self, day: Str = friday, break_minutes: Int = 0) {
  @plan_on(day, "gym/wrong", ["ann", "cy"], break_minutes)
  @run("gym/wrong", "08:30", "08:31")
}

fn School.make_mistake(self, day: Str = friday, break_minutes: Int = 0) {
  @run_too_soon(day, break_minutes)
  set_clock("08:32")
  @remove("gym/wrong")
}

// Returns the statuses of math and the quiz.
fn School.statuses(self) -> Text {
  "{@field("gym/math", "status")} {@field("lab/quiz", "status")}"
}

// Returns the rooms that Ann and Bo are in.
fn School.places(self) -> Text {
  ["ann", "bo"].map(it => @room_of(it) else "nowhere").join(" ")
}

fn restart() {
  scenarios.power_loss()
  scenarios.start([])
}

fn expect_each_to_be_put_right(school: School) {
  unknown = section_form("09:00", 60, ["ann", "bo", "zed"])
  expect school.office.put("/rooms/gym/sections/math", unknown).status() == 400
  set_clock("08:56")
  expect school.statuses() == "skipped skipped" and school.places() == "nowhere nowhere"

  set_clock("08:57")
  school.plan_math()
  expect school.statuses() == "planned skipped" and school.places() == "gym gym"
  expect school.field("gym/math", "projected_start") == "09:00"
  id = school.send("Come now", "09:30", `"pupils":["bo"],"is_emergency":true`)
  expect not school.outlook(id).1 and school.poll("gym", "ready") == 1
  restart()
  expect school.statuses() == "planned skipped"

  set_clock("08:58")
  school.plan_quiz()
  expect school.field("lab/quiz", "projected_start") == "11:00"
  restart()
  expect school.statuses() == "planned planned"
}

test "what a removed section passed over is due once it's planned again" with scenarios {
  with_monday(school => {
    school.make_mistake()
    expect_each_to_be_put_right(school)
  })
}

// What the build of commit 417c125 saved in a scene of `with_monday`, after `make_mistake` and then
// planning Ed's art in the gym for 14:00. The zeros that padded its journal are cut short.
const older_data = embed "older_data/"

test "a mistake in older data gives the same answers, and is put right in the same way"
    with scenarios {
  paths = older_data.map(((name, _)) => "data/{name}")
  var files = List<(Str, [u8])>()
  for n, (_, contents) in older_data { files.push((paths[n], contents)) }
  with_server(files: files, () => {
    set_clock("08:40")
    school = School {
      principal: log_in("principal"),
      office: log_in("olive"),
      gym: log_in("gus"),
      lab: log_in("lena"),
    }

    expect school.room_of("cy") == "gym" and school.field("gym/art", "status") == "skipped"
    expect_each_to_be_put_right(school)
    expect school.field("gym/art", "status") == "skipped"
  })
}

test "sections that are planned after a mistake put a deadline at risk" with scenarios {
  with_monday(school => {
    school.make_mistake()
    set_clock("08:40")
    school.plan_math()
    school.plan("gym/art", "10:00", 60, ["ed"])
    set_clock("09:00")
    school.start("gym/math")

    set_clock("09:05")
    id = school.send("Lunch", "10:30", `"rooms":["gym"]`)
    expect school.field("gym/art", "status") == "planned"
    expect school.field("gym/art", "projected_start") == "10:00"
    expect school.outlook(id) == (some("11:00"), true)
    scenarios.wait(1m)
    expect school.notices("at_risk") == [`Lunch [{"room":"gym"}]`]
  })
}

test "a mistyped year skips nothing that's planned after it's removed" with scenarios {
  with_monday(school => {
    school.make_mistake("2028-03-01")
    set_clock("08:40")
    for (path, pupil) in [("gym/art", "ed"), ("lab/art", "ann")] {
      school.plan_on("2027-03-02", path, [pupil])
      expect school.field(path, "status") == "planned"
      expect school.field(path, "projected_start") == "2027-03-02T09:00:00.000Z"
    }
  })
}

test "planning again before the mistake is removed puts nothing right" with scenarios {
  with_monday(school => {
    school.run_too_soon()
    set_clock("08:40")
    school.plan_math()
    expect school.field("gym/math", "status") == "skipped"
    set_clock("08:41")
    school.remove("gym/wrong")

    set_clock("08:56")
    expect school.field("gym/math", "status") == "skipped" and school.room_of("bo") is none
    set_clock("08:57")
    school.plan_math()
    expect school.room_of("bo") == "gym"
  })
}

test "a pupil is due again at a section that was still planned for the others" with scenarios {
  with_monday(school => {
    school.plan_quiz(["ann", "ed"])
    school.make_mistake()
    expect school.field("lab/quiz", "status") == "planned"
    set_clock("10:56")
    expect school.room_of("ed") == "lab" and school.room_of("ann") is none

    set_clock("10:57")
    school.plan_quiz(["ann", "ed"])
    expect school.room_of("ed") == "lab" and school.room_of("ann") == "lab"
  })
}

test "a mistake's break and stays still count for what's planned after it" with scenarios {
  with_monday(school => {
    school.make_mistake(break_minutes: 45)
    set_clock("08:40")
    school.plan_math()
    expect school.field("gym/math", "status") == "planned"
    expect school.field("gym/math", "projected_start") == "09:16"
    set_clock("08:41")
    expect school.room_of("cy") == "gym"
    set_clock("08:47")
    expect school.room_of("cy") is none
  })
}

test "a second mistake passes over what was put right after the first" with scenarios {
  with_monday(school => {
    school.make_mistake()
    set_clock("08:35")
    school.plan_math()
    expect school.field("gym/math", "status") == "planned"
    school.plan("gym/art", "12:00", 60, ["ed"])
    school.run("gym/art", "08:40", "08:41")
    expect school.field("gym/math", "status") == "skipped"
    set_clock("08:42")
    school.remove("gym/art")

    set_clock("08:56")
    expect school.field("gym/math", "status") == "skipped" and school.room_of("bo") is none
    set_clock("08:57")
    school.plan_math()
    expect school.room_of("bo") == "gym"
  })
}

test "a plan comes after a removal even if the clock was put back between them" with scenarios {
  with_monday(school => {
    school.make_mistake()
    set_clock(each("07:00", "08:32"))
    school.plan_math()
    expect school.statuses() == "planned skipped"
  })
}

test "a plan that's refused for a limit puts nothing right" with scenarios {
  with_monday(school => {
    for n in 0..50 { school.plan("lab/s{n}", "15:00", 1, ["ed"]) }
    school.make_mistake()
    too_many = section_form("09:00", 60, ["ann", "bo", "ed"])
    expect school.office.put("/rooms/gym/sections/math", too_many).status() == 409
    set_clock("08:56")
    expect school.statuses() == "skipped skipped" and school.places() == "nowhere nowhere"
  })
}

test "a plan that races a removal is either put right or left skipped, for everyone"
    with scenarios {
  with_monday(school => {
    school.run_too_soon()
    set_clock("08:56")
    simulate(only: [], () => {
      _ = tasks.map_index(3, n => match n {
        0 => school.remove("gym/wrong")
        1 => school.plan_math()
        else => school.plan("lab/art", "14:00", 60, ["cy"])
      })
    })

    expect ["planned skipped: gym gym", "skipped skipped: nowhere nowhere"].has(
      "{school.statuses()}: {school.places()}"
    )
    school.plan_math()
    expect school.statuses() == "planned skipped" and school.places() == "gym gym"
  })
}
