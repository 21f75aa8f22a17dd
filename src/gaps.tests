// Her gap after an exam that she has already sat.
import time
import server/scenarios { Reply, move_clock }
import ./campus { Campus, enroll, moment_at, open_campus_with, skip_to, step, with_server }
import ./finals { between, book_in, give_leeway }
import ./sample_exams { enter_quiz }

with scenarios

const today = "2027-03-01T09:00:00.000Z"
const tomorrow = "2027-03-02T09:00:00.000Z"

// Returns the paths of an exam that starts now and one that starts in an hour. Maya is in both.
fn enter_two(people: Campus, first_seconds: Int) -> (Text, Text) {
  chemistry = enter_quiz(people.ivan, seconds: first_seconds)
  physics = enter_quiz(people.ivan, "2027-03-01T10:00:00Z")
  give_leeway(people.ivan, physics, today, tomorrow)
  for exam in [chemistry, physics] { _ = enroll(people.ivan, exam, "maya") }
  (chemistry, physics)
}

// Her sitting has just one collision, with this exam, from its own start.
fn expect_collision(sitting: Reply, exam: Str, until: Moment) {
  expect sitting.int_at("collisions.size") == 1
  expect sitting.text_at("collisions.0.role") == "student"
  expect "/exams/{sitting.text_at("collisions.0.exam")}" == exam
  expect sitting.text_at("collisions.0.from") == sitting.text_at("starts_at")
  expect moment_at(sitting, "collisions.0.until") == until
}

test "her gap runs from when she hands in, and a booking leaves it" {
  with_server(() => {
    people = open_campus_with(maya: `{"gap_seconds":7200}`, ben: `{"reader":"rita"}`)
    (chemistry, physics) = enter_two(people, 600)
    (sat, next) = ("{chemistry}/sittings/maya", "{physics}/sittings/maya")
    expect step(people.maya, sat, "begin") == "working"
    gap_ends = moment_at(people.maya.post("{sat}/hand-in", ""), "finished_at") + 2h

    expect_collision(people.ada.get(next), chemistry, gap_ends)
    expect people.ada.get(sat).json_at("collisions") == "[]"
    expect people.ada.get("/collisions").json_at("items") == "[{people.ada.get(next).body}]"

    expect time.parse(book_in(people.ada, next, [between(today, tomorrow)]))
      == gap_ends.round_up(1s)
    expect people.ada.get("/collisions").json_at("items") == "[]"

    expect people.ivan.put(next, `{"starts_at":"2027-03-01T09:00:00Z"}`).status() == 200
    expect step(people.maya, next, "begin") == "working"
  })
}

test "her gap runs from when her time ran out, however late it's finished, and isn't her reader's" {
  with_server(() => {
    people = open_campus_with(ben: `{"reader":"rita"}`)
    grants = "/students/maya/grants"
    expect people.ada.put(grants, `{"gap_seconds":7200,"reader":"rita"}`).status() == 200
    (chemistry, physics) = enter_two(people, 2)
    (sat, next) = ("{chemistry}/sittings/maya", "{physics}/sittings/maya")
    his = "{physics}/sittings/ben"
    expect people.ivan.put(his, `{"starts_at":"2027-03-01T09:30:00Z"}`).status() == 201
    gap_ends = moment_at(people.maya.post("{sat}/begin", ""), "deadline") + 2h

    move_clock(5s)
    expect_collision(people.ada.get(next), chemistry, gap_ends)
    expect [sat, his].all(sitting => people.ada.get(sitting).json_at("collisions") == "[]")

    (client, name) = each((people.ivan, "close"), (people.maya, "hand-in"))
    expect step(client, sat, name) == "finished"
    expect_collision(people.ada.get(next), chemistry, gap_ends)
    expect [sat, his].all(sitting => people.ada.get(sitting).json_at("collisions") == "[]")

    expect people.ada.put(grants, `{"reader":"rita"}`).status() == 200
    expect people.ada.get(next).json_at("collisions") == "[]"
  })
}

// The paths of the exams in her adviser's list of collisions.
fn colliding_exams(people: Campus) -> List<Text> {
  listed = people.ada.get("/collisions")
  List.filled_by(listed.int_at("items.size"), i => "/exams/{listed.text_at("items.{i}.exam")}")
}

test "a failure that's recorded late reopens her work, so her gap runs from when she hands in" {
  with_server(() => {
    people = open_campus_with(maya: `{"gap_seconds":7200}`, ben: `{"reader":"rita"}`)
    (chemistry, physics) = enter_two(people, 2)
    sat = "{chemistry}/sittings/maya"
    begun = people.maya.post("{sat}/begin", "")
    move_clock(3s)
    expect colliding_exams(people) == [physics]

    began_at = moment_at(begun, "began_at")
    told = people.ivan.post("{sat}/failures", between("{began_at}", "{began_at + 1s}"))
    expect told.text_at("phase") == "interrupted" and told.int_at("seconds_left") == 1
    expect told.int_at("stops.size") == 2
    expect told.text_at("stops.0.kind") == "waiting" and told.text_at("stops.1.kind") == "failure"
    expect told.text_at("stops.0.from") == begun.text_at("deadline")
    expect told.json_at("stops.0.until") == "null"
    expect colliding_exams(people) == [chemistry, physics]

    gap_ends = moment_at(people.maya.post("{sat}/hand-in", ""), "finished_at") + 2h
    next = people.ada.get("{physics}/sittings/maya")
    expect people.ada.get("/collisions").json_at("items") == "[{next.body}]"
    expect_collision(next, chemistry, gap_ends)
  })
}

test "a sitting that she's working on collides until her gap from the last one is over" {
  with_server(() => {
    people = open_campus_with(maya: `{"gap_seconds":3900}`, ben: `{"reader":"rita"}`)
    (chemistry, physics) = enter_two(people, 600)
    (sat, next) = ("{chemistry}/sittings/maya", "{physics}/sittings/maya")
    expect step(people.maya, sat, "begin") == "working"

    // She hands in while a failure has her clock stopped, so its deadline is still ahead.
    expect step(people.ivan, sat, "failures") == "interrupted"
    skip_to("09:01:00")
    gap_ends = moment_at(people.maya.post("{sat}/hand-in", ""), "finished_at") + 3_900s

    skip_to("10:05:59")
    expect moment_at(people.maya.post("{next}/begin", ""), "collisions.0.until") == gap_ends
    expect people.ada.get("/collisions").int_at("items.size") == 1
    skip_to("10:06:01")
    expect people.maya.get(next).json_at("collisions") == "[]"
    expect people.ada.get("/collisions").json_at("items") == "[]"
  })
}
