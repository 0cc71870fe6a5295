// What the scenario tests share. Each scene begins just after 09:00 on 2027-03-01.
import json
import time
import server/scenarios { Reply, TestClient, anonymous, as_user, checkpoint }
import ./main

pub fn with_server(scene: fn(), files: [(Str, [u8])] = []) {
  settings: List<Text> = ["PRINCIPAL_NAME=principal", "PRINCIPAL_PASSWORD=principal password"]
  scenarios.run(main.main, settings: settings, files: files, scene)
}

pub fn log_in(name: Str) -> TestClient {
  as_user(name)
    .with_login(anonymous().post("/login", "name={name}&password={name}+password", :form))
}

pub fn hire(principal: TestClient, name: Str, role: Str) -> TestClient {
  form = json.object().put("name", name).put("password", "{name} password").put("role", role)
  expect principal.post("/staff", form.finish()).status() == 201
  log_in(name)
}

// `gym` and `lab` are the proctors of the rooms with those ids.
pub data School { principal: TestClient, office: TestClient, gym: TestClient, lab: TestClient }

// Ann and Cy have the standard time, and Bo has time and a half. Ann and Bo take the bus.
pub fn open_school() -> School {
  principal = log_in("principal")
  office = hire(principal, "olive", "office")
  (gym, lab) = (hire(principal, "gus", "proctor"), hire(principal, "lena", "proctor"))
  expect office.put("/rooms/gym", `{"name":"Gym","proctors":["gus"]}`).status() == 200
  expect office.put("/rooms/lab", `{"name":"Lab","proctors":["lena"]}`).status() == 200
  for (id, form) in [
    ("ann", `{"name":"Ann","groups":["bus"]}`),
    ("bo", `{"name":"Bo","groups":["bus"],"extra_percent":50}`),
    ("cy", `{"name":"Cy"}`),
  ] {
    expect office.put("/pupils/{id}", form).status() == 200
  }

  School { principal, office, gym, lab }
}

pub fn with_school(scene: fn(School)) { with_server(() => scene(open_school())) }

// Turns "09:30" into that time on the scene's day, as the API writes it.
pub fn at(time: Str) -> Text { "2027-03-01T{time}:00.000Z" }

pub fn section_form(start: Str, minutes: Int, pupils: List<Text>, break_minutes: Int = 0) -> Text {
  json.object()
    .put("title", "A test")
    .put("start", at(start))
    .put("minutes", minutes)
    .put("break_minutes", break_minutes)
    .put("pupils", pupils)
    .finish()
}

// `path` is a room and a section, as in "gym/math".
pub fn School.plan(
  self,
  path: Str,
  start: Str,
  minutes: Int,
  pupils: List<Text>,
  break_minutes: Int = 0,
) {
  form = section_form(start, minutes, pupils, break_minutes)
  expect @office.put("/rooms/{path.replace("/", "/sections/")}", form).status() == 204
}

// Plans an hour's section for 09:00 on another day, such as "2027-03-05".
pub fn School.plan_on(self, day: Str, path: Str, pupils: List<Text>, break_minutes: Int = 0) {
  form = section_form("09:00", 60, pupils, break_minutes).replace("2027-03-01", day)
  expect @office.put("/rooms/{path.replace("/", "/sections/")}", form).status() == 204
}

pub fn School.plan_yesterday(self, path: Str, pupils: List<Text>) {
  @plan_on("2027-02-28", path, pupils)
}

pub fn School.remove(self, path: Str) {
  expect @office.delete("/rooms/{path.replace("/", "/sections/")}").status() == 204
}

// Has the room's own proctor record an event, such as "pause".
pub fn School.record(self, path: Str, event: Str, body: Str = `{}`) -> Reply {
  @proctor(path.cut('/').0).post("/rooms/{path.replace("/", "/sections/")}/{event}", body)
}

pub fn School.start(self, path: Str) { expect @record(path, "start").status() == 204 }

pub fn School.finish(self, path: Str, who: Str = "everyone") {
  expect @record(path, "finish", json.object().put("who", who).finish()).status() == 204
}

pub fn School.run(self, path: Str, start: Str, end: Str) {
  set_clock(start)
  @start(path)
  set_clock(end)
  @finish(path)
}

// Records an event that takes a list of pupils, such as "reopen".
pub fn School.record_for(self, path: Str, event: Str, pupils: List<Text>) -> Reply {
  @record(path, event, json.object().put("pupils", pupils).finish())
}

pub fn move_form(pupils: List<Text>, to: Str) -> Text {
  json.object().put("pupils", pupils).put("to", to).finish()
}

pub fn School.try_move(self, path: Str, pupils: List<Text>, to: Str) -> Reply {
  @office.post("/rooms/{path.replace("/", "/sections/")}/move", move_form(pupils, to))
}

// Has the office move them, and returns the path of the section that they joined.
pub fn School.move(self, path: Str, pupils: List<Text>, to: Str) -> Text {
  reply = @try_move(path, pupils, to)
  expect reply.status() == 200
  "{to}/{reply.text_at("section")}"
}

// Returns a refusal's status and code, such as "409 room_busy".
pub fn refusal(reply: Reply) -> Text { "{reply.status()} {reply.text_at("error")}" }

// The gym's hour of math for Ann, Bo and Cy starts at exactly 09:00.
pub fn School.start_math(self, absent: List<Text> = [], break_minutes: Int = 0) {
  @plan("gym/math", "09:00", 60, ["ann", "bo", "cy"], break_minutes)
  set_clock("09:00")
  expect @record("gym/math", "start", json.object().put("absent", absent).finish()).status() == 204
}

// `to` is the rest of the JSON object, as in `"rooms":["gym"]`.
pub fn message_form(text: Str, deadline: Str, to: Str) -> Text {
  "\{\"text\":{json.quote(text)},\"deadline\":\"{at(deadline)}\",{to}}"
}

// Returns the message's id.
pub fn School.send(self, text: Str, deadline: Str, to: Str) -> Text {
  reply = @office.post("/messages", message_form(text, deadline, to))
  expect reply.status() == 201
  reply.text_at("id")
}

pub fn deadline_form(deadline: Str) -> Text { json.object().put("deadline", at(deadline)).finish() }

pub fn School.try_deadline(self, message: Str, deadline: Str) -> Reply {
  @office.post("/messages/{message}/deadline", deadline_form(deadline))
}

pub fn School.change_deadline(self, message: Str, deadline: Str) {
  expect @try_deadline(message, deadline).status() == 200
}

// Returns how the message's first delivery stands.
pub fn School.status(self, message: Str) -> Text {
  @office.get("/messages/{message}").text_at("deliveries.0.status")
}

// Returns a text field of the message's first delivery, such as "urgency", if it has that.
pub fn School.shown(self, message: Str, name: Str) -> Text? {
  json.parse(@office.get("/messages/{message}").json_at("deliveries.0")).at(name).opt_text()
}

// Returns the minute, such as "09:30", at which the message's first delivery is expected, and
// whether it's at risk.
pub fn School.outlook(self, message: Str) -> (Text?, Bool) {
  reply = @office.get("/messages/{message}")
  is_at_risk = reply.json_at("deliveries.0.is_at_risk") == "true"
  if not reply.contains("expected_at") { return (none, is_at_risk) }
  (reply.text_at("deliveries.0.expected_at")[11..16], is_at_risk)
}

// Returns the room that the office is told the pupil is in.
pub fn School.room_of(self, pupil: Str) -> Text? {
  json.parse(@office.get("/pupils/{pupil}").body).at("room").opt_text()
}

// Returns the seats of a section, such as "ann finished, bo testing 1800". The number is the
// seconds that they have left.
pub fn School.seats(self, path: Str) -> Text {
  var shown = List<Text>()
  section = json.parse(@section(path))
  for seat in section.at("seats").items() {
    left = if seat.at("seconds_left").opt_int() is some(seconds) { " {seconds}" } else { "" }
    shown.push("{seat.at("pupil").text()} {seat.at("status").text()}{left}")
  }

  shown.join(", ")
}

// Returns one of a section's fields, such as "status". A time is given as its minute.
pub fn School.field(self, path: Str, name: Str) -> Text {
  section = json.parse(@section(path))
  text = section.at(name).text()
  if text.starts_with("2027-03-01T") { text[11..16] } else { text }
}

// Returns the JSON that the room's proctor is shown for a section.
fn School.section(self, path: Str) -> Text {
  (room, id) = path.cut('/')
  reply = @proctor(room).get("/rooms/{room}")
  for n in 0..reply.int_at("sections.size") {
    if reply.text_at("sections.{n}.id") == id { return reply.json_at("sections.{n}") }
  }

  panic("the room has no such section")
}

// Sets the clock to exactly that minute of the scene's day.
pub fn set_clock(time_of_day: Str) {
  target = time.parse(at(time_of_day)) else panic("write the time as 09:30")
  scenarios.move_clock(target - Moment.from_ms(checkpoint().at))
}

// Lets time pass until a few seconds after that minute of the scene's day.
pub fn wait_until(time_of_day: Str) {
  set_clock(time_of_day)
  scenarios.wait(3s)
}

pub fn School.proctor(self, room: Str) -> TestClient {
  if room == "gym" { @gym } else { @lab }
}

// Returns one of the counts that the room's device polls, such as "ready".
pub fn School.poll(self, room: Str, count: Str) -> Int {
  @proctor(room).get("/rooms/{room}/bundle").int_at(count)
}

pub fn School.collect(self, room: Str) -> Reply { @proctor(room).post("/rooms/{room}/bundle", "") }

// Returns the ids of a bundle's deliveries.
pub fn ids_in(bundle: Reply) -> List<Text> {
  var ids = List<Text>()
  for m in 0..bundle.int_at("messages.size") {
    for d in 0..bundle.int_at("messages.{m}.deliveries.size") {
      ids.push(bundle.text_at("messages.{m}.deliveries.{d}.id"))
    }
  }

  ids
}

// `outcome` is "handed_over" or "returned".
pub fn School.settle(self, room: Str, outcome: Str, ids: List<Text>) -> Reply {
  @proctor(room).post("/rooms/{room}/handovers", json.object().put(outcome, ids).finish())
}

// Collects the room's bundle and hands it over. Returns a line such as "Ann: Call home" for each
// delivery.
pub fn School.deliver(self, room: Str) -> List<Text> {
  bundle = @collect(room)
  expect @settle(room, "handed_over", ids_in(bundle)).status() == 204
  var lines = List<Text>()
  for m in 0..bundle.int_at("messages.size") {
    for d in 0..bundle.int_at("messages.{m}.deliveries.size") {
      lines.push(
        bundle.text_at("messages.{m}.deliveries.{d}.name")
          + ": "
          + bundle.text_at("messages.{m}.text")
      )
    }
  }

  lines
}

// Returns a line such as `Lunch [{"room":"gym"}]` for each of the office's notices of this
// kind, newest first.
pub fn School.notices(self, kind: Str) -> List<Text> {
  page = @office.get("/notices")
  var lines = List<Text>()
  for n in 0..page.int_at("items.size") {
    if page.text_at("items.{n}.kind") == kind {
      lines.push(page.text_at("items.{n}.text") + " " + page.json_at("items.{n}.recipients"))
    }
  }

  lines
}
