// Helpers for the scenes, which run the real server on a simulated network, disk and clock.
import json
import time
import server/scenarios { Reply, TestClient, anonymous, as_user, move_clock }
import ./main as program

pub fn with_server(scene: fn()) {
  settings = ["REGISTRAR_NAME=registrar", "REGISTRAR_PASSWORD=registrar password"]
  scenarios.run(program.main, settings: settings, scene)
}

pub fn sign_up(name: Str) -> TestClient { enter("/join", name) }

pub fn log_in(name: Str) -> TestClient { enter("/login", name) }

fn enter(path: Str, name: Str) -> TestClient {
  as_user(name).with_login(anonymous().post(path, "name={name}&password={name}+password", :form))
}

pub fn appoint(name: Str, position: Str) -> TestClient {
  client = sign_up(name)
  reply = log_in("registrar").put("/people/{name}/position", "\{\"position\":\"{position}\"}")
  expect reply.status() == 204
  client
}

// Maya and Ben are students, Ada advises them both, and Ivan is an instructor. Rita, Pat and Tom
// are the usual choices for a reader, a preparer and a tutor.
pub data Campus {
  maya: TestClient,
  ada: TestClient,
  ivan: TestClient,
  rita: TestClient,
  pat: TestClient,
  tom: TestClient,
  ben: TestClient,
}

// Maya has all of `mayas_grants`, and Ben has none.
pub fn open_campus() -> Campus { open_campus_with(maya: mayas_grants()) }

// Each student has just the grants that are given here, if any.
pub fn open_campus_with(maya: Str? = none, ben: Str? = none) -> Campus {
  people = Campus {
    maya: sign_up("maya"),
    ada: appoint("ada", "adviser"),
    ivan: appoint("ivan", "instructor"),
    rita: sign_up("rita"),
    pat: sign_up("pat"),
    tom: sign_up("tom"),
    ben: sign_up("ben"),
  }

  for (student, grants) in [("maya", maya), ("ben", ben)] {
    file = "/students/{student}"
    expect log_in("registrar").put("{file}/adviser", `{"adviser":"ada"}`).status() == 204
    if grants is some(body) { expect people.ada.put("{file}/grants", body).status() == 200 }
  }

  people
}

// She has time and a half for writing, double time for diagrams and 20 minutes of rest. Her
// preparer is let in a day ahead.
pub fn mayas_grants(reader: Str = "rita", preparer: Str = "pat", tutor: Str = "tom") -> Text {
  json
    .object()
    .object("extra_time", json.object().put("written", 50).put("diagram", 100))
    .put("rest_seconds", 1_200)
    .put("reader", reader)
    .put("preparer", preparer)
    .put("preparation_seconds", 86_400)
    .put("tutor", tutor)
    .finish()
}

// Returns the new sitting's path.
pub fn enroll(instructor: TestClient, exam: Str, student: Str) -> Text {
  path = "{exam}/sittings/{student}"
  expect instructor.put(path, `{}`).status() == 201
  path
}

// Returns this time on the day that a scene begins.
pub fn today_at(clock_time: Str) -> Moment {
  time.parse("2027-03-01T{clock_time}Z") else panic("it isn't a time")
}

pub fn moment_at(reply: Reply, path: Str) -> Moment {
  time.parse(reply.text_at(path)) else panic("it isn't a time")
}

// The clock only moves by whole milliseconds, so this rounds up rather than stop just short.
pub fn skip_to(clock_time: Str) {
  move_clock((today_at(clock_time) - Clock.now()).round_up(1ms))
}

// Sends one of a sitting's steps, such as "begin", and returns the phase that it leads to or the
// code of its refusal.
pub fn step(client: TestClient, sitting: Str, name: Str, body: Str = `{}`) -> Text {
  reply = client.post("{sitting}/{name}", body)
  reply.text_at(if reply.status() == 200 { "phase" } else { "error" })
}

pub fn begin_and_hand_in(student: TestClient, sitting: Str) {
  expect step(student, sitting, "begin") == "working"
  expect step(student, sitting, "hand-in") == "finished"
}

// Returns the exam's `ended_at`.
pub fn end_exam(manager: TestClient, exam: Str) -> Text {
  reply = manager.post("{exam}/end", "")
  expect reply.status() == 200
  reply.text_at("ended_at")
}

// Asks for the questions, and returns how many sections came, or 0 if the window is shut.
pub fn sections_for(client: TestClient, exam: Str) -> Int {
  reply = client.post("{exam}/questions", "")
  if reply.status() == 200 { return reply.int_at("sections.size") }
  expect outcome(reply) == "403 outside_window"
  0
}

// A refusal's status and code, as in "403 saw_exam", or else just the status.
pub fn outcome(reply: Reply) -> Text {
  if reply.status() < 400 {
    "{reply.status()}"
  } else {
    "{reply.status()} {reply.text_at("error")}"
  }
}
