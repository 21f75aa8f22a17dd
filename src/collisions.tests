import server/scenarios
import ./campus { appoint, enroll, log_in, open_campus, skip_to, step, with_server }
import ./finals { at, collisions_in, grant, open_campus_sharing_a_reader }
import ./sample_exams { enter_exam, enter_final }
import ./timetables { Entry, Name, Terms, Timetable }

with scenarios

test "exams that fit for her classmates collide for her, until one is moved" {
  with_server(() => {
    people = open_campus()
    (first, second) = (enter_exam(people.ivan, "10:00:00"), enter_exam(people.ivan, "11:00:00"))
    for exam in [first, second] { _ = enroll(people.ivan, exam, "ben") }
    (hers, next) = (enroll(people.ivan, first, "maya"), enroll(people.ivan, second, "maya"))
    expect people.ivan.get("{first}/sittings/ben").json_at("collisions") == "[]"

    sitting = people.ivan.get(hers)
    expect sitting.int_at("collisions.size") == 1
    expect "/exams/{sitting.text_at("collisions.0.exam")}" == second
    expect sitting.text_at("collisions.0.from") == "2027-03-01T11:00:00.000Z"
    expect sitting.text_at("collisions.0.until") == "2027-03-01T11:45:00.000Z"

    expect people.ivan.put(next, `{"starts_at":"2027-03-01T11:44:59Z"}`).int_at("collisions.size")
      == 1
    expect people.ivan.put(next, `{"starts_at":"2027-03-01T11:45:00Z"}`).int_at("collisions.size")
      == 0
  })
}

test "a failure makes a new collision, and handing in ends it" {
  with_server(() => {
    people = open_campus()
    hers = enroll(people.ivan, enter_exam(people.ivan, "09:30:00"), "maya")
    next = enroll(people.ivan, enter_exam(people.ivan, "11:30:00"), "maya")
    skip_to("09:30:00")
    expect step(people.maya, hers, "begin") == "working"
    expect step(people.rita, hers, "failures") == "interrupted"
    skip_to("09:44:00")
    expect people.maya.get(next).int_at("collisions.size") == 0
    skip_to("09:46:00")
    expect people.maya.get(next).int_at("collisions.size") == 1
    expect step(people.maya, hers, "hand-in") == "finished"
    expect people.maya.get(next).int_at("collisions.size") == 0
  })
}

test "a reader who is needed elsewhere is a collision, which doesn't say where" {
  with_server(() => {
    people = open_campus()
    expect people.ada.put("/students/ben/grants", `{"reader":"rita"}`).status() == 200
    hers = enroll(people.ivan, enter_exam(people.ivan, "10:00:00"), "maya")
    _ = enroll(people.ivan, enter_exam(people.ivan, "11:30:00"), "ben")
    expect people.maya.get(hers).json_at("collisions.0")
      == `{"role":"reader","exam":null,"from":"2027-03-01T11:30:00.000Z",`
        + `"until":"2027-03-01T11:45:00.000Z"}`

    // Rita has an exam of her own, too.
    own = enroll(people.ivan, enter_exam(people.ivan, "09:30:00"), "rita")
    expect people.maya.get(hers).int_at("collisions.size") == 2
    expect people.rita.get(own).text_at("collisions.0.role") == "student"
  })
}

test "a gap makes exams that are back to back collide, and moves no deadline" {
  with_server(() => {
    people = open_campus_sharing_a_reader()
    exams = [at("09:00"), at("12:00")].map(start => enter_final(people.ivan, start))
    his = exams.map(exam => enroll(people.ivan, exam, "ben"))
    expect his.all(sitting => collisions_in(people.ada, sitting).is_empty())
    expect people.ada.get("/collisions").json_at("items") == "[]"

    grant(people, "ben", gap_seconds: 1_800)
    listed = people.ada.get("/collisions")
    expect listed.int_at("items.size") == 2
    expect his.all(sitting => listed.body.contains(people.ada.get(sitting).body))
    expect appoint("other", "adviser").get("/collisions").json_at("items") == "[]"
    expect people.ivan.get("/collisions").status() == 403
    for i, sitting in his {
      expect collisions_in(people.ada, sitting) == ["student 12:00-12:30"]
      shown = people.ada.get(sitting)
      expect "/exams/{shown.text_at("collisions.0.exam")}" == exams[1 - i]
      expect shown.text_at("deadline") == [at("12:00"), at("15:00")][i]
      expect shown.int_at("grants.gap_seconds") == 1_800
    }

    expect people.ivan.put(his[1], `{"starts_at":"2027-04-05T12:30:00Z"}`).json_at("collisions")
      == "[]"
  })
}

test "a gap doesn't count where someone is needed as a reader" {
  with_server(() => {
    people = open_campus_sharing_a_reader()
    grant(people, "maya", gap_seconds: 86_400, reader: each("rita", "ben"))
    grant(people, "ben", gap_seconds: 86_400)
    his = enroll(people.ivan, enter_final(people.ivan, at("09:00")), "ben")
    hers = enroll(people.ivan, enter_final(people.ivan, at("12:00")), "maya")
    expect [his, hers].all(sitting => collisions_in(people.ada, sitting).is_empty())
  })
}

test "a gap never stops her from beginning, and a missed sitting has none" {
  with_server(() => {
    people = open_campus_sharing_a_reader()
    grant(people, "ben", gap_seconds: 86_400)
    first = enroll(people.ivan, enter_final(people.ivan, "2027-03-01T09:00:00Z"), "ben")
    next = enroll(people.ivan, enter_final(people.ivan, "2027-03-01T12:10:00Z"), "ben")
    ending = each("missed", "out_of_time", "finished")
    if ending != "missed" { expect step(people.ben, first, "begin") == "working" }
    expect collisions_in(people.ben, next).size == 1
    if ending == "finished" { expect step(people.ben, first, "hand-in") == "finished" }

    skip_to("12:10:00")
    expect people.ben.get(first).text_at("phase") == ending
    expect collisions_in(people.ben, first).is_empty()
    expect collisions_in(people.ben, next) == match ending {
      "out_of_time" => ["student 12:10-12:00"]
      "finished" => ["student 12:10-09:00"]
      else => []
    }

    expect step(people.ben, next, "begin") == "working"
  })
}

test "an adviser's list comes in pages, and has just the collisions of their own students" {
  with_server(() => {
    (people, other, registrar) =
      (open_campus_sharing_a_reader(), appoint("other", "adviser"), log_in("registrar"))
    exam = enter_final(people.ivan, at("09:00"))
    _ = enroll(people.ivan, enter_final(people.ivan, at("18:00")), "maya")
    for student in ["maya", "ben"] { _ = enroll(people.ivan, exam, student) }

    first = people.ada.get("/collisions?limit=1")
    rest = people.ada.get("/collisions?from={first.text_at("next")}")
    expect [first, rest].all(page => page.int_at("items.size") == 1)
    expect [first, rest].map(page => page.text_at("items.0.student")).sorted() == ["ben", "maya"]
    expect rest.json_at("next") == "null"

    expect registrar.put("/students/ben/adviser", `{"adviser":"other"}`).status() == 204
    for (adviser, student) in [(people.ada, "maya"), (other, "ben")] {
      listed = adviser.get("/collisions")
      expect listed.int_at("items.size") == 1 and listed.text_at("items.0.student") == student
    }

    for outsider in [people.maya, people.rita, registrar] {
      expect outsider.get("/collisions").status() == 403
    }
  })
}

fn expect_finder_agrees(timetable: Timetable) {
  (state, now) = (timetable.state(), timetable.now())
  var finder = Finder()
  for key in state.sittings.all().keys() {
    expect finder.has_collision(state, key, now) == not of(state, key, now).is_empty()
  }
}

test "the list finds just the sittings that show a collision" (timetable: Timetable) {
  expect_finder_agrees(timetable)
}

// Generated timetables seldom have sittings that just touch, or a long one that holds two others.
test "the list is right for every way that a long sitting and two short ones can lie" {
  terms = Terms { rest: 0, gap: each(0, 1), reader: :rita }
  long = Entry { student: :maya, start: 4, length: 3, progress: :not_begun, stand_in: none }
  short = Entry { ..long, student: each(Name.all), length: 0 }
  for first in 0..16 {
    for second in 0..16 {
      entries: List<Entry> = [
        long,
        Entry { ..short, start: first },
        Entry { ..short, start: second },
      ]
      expect_finder_agrees(Timetable { terms: [terms, terms, terms], entries, tick: 0 })
    }
  }
}
