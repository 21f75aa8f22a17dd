// Tests of the whole server: crashes, races, and searches that try every route.
import json
import tasks
import server/access_test { Customer }
import server/request_search
import server/scenarios { TestClient, anonymous, as_user, kill, move_clock, start }
import server/two_worlds
import ./campus {
  appoint, end_exam, enroll, log_in, mayas_grants, open_campus, sections_for, sign_up, skip_to,
  step, with_server,
}
import ./finals { between, book_with_memo, give_leeway, name_stand_in }
import ./sample_exams { chemistry_sections, enter, enter_exam, exam_of, section }

with scenarios

test "an account survives a crash, and a session ends at logout" {
  with_server(() => {
    ann = sign_up("ann")
    kill()
    start([])
    expect ann.get("/me").text_at("name") == "ann"
    expect ann.post("/logout", "").status() == 204
    expect ann.get("/me").status() == 401
    expect anonymous().get("/me").status() == 401
    expect log_in("ann").get("/me").text_at("name") == "ann"
  })
}

test "whatever fails, questions are never sent to someone who can still read her notes" {
  with_server(() => {
    people = open_campus()
    exam = enter_exam(people.ivan, "10:00:00")
    _ = enroll(people.ivan, exam, "maya")
    expect people.maya.put("/students/maya/shares/pat", "").status() == 204
    reply = simulate(() => people.pat.post("{exam}/questions", ""))
    if reply.body.contains("benzene") {
      expect people.pat.get("/students/maya/notes").status() == 403
    }
  })
}

// A failure that was over as soon as she had begun.
fn brief_failure(student: TestClient, sitting: Str) -> Text {
  began_at = student.get(sitting).text_at("began_at")
  json.object().put("from", began_at).put("until", began_at).finish()
}

test "whatever fails, a break and a failure that are sent together are each recorded once" {
  with_server(() => {
    people = open_campus()
    hers = enroll(people.ivan, enter_exam(people.ivan, "09:00:00"), "maya")
    expect step(people.maya, hers, "begin") == "working"
    failure = brief_failure(people.maya, hers)
    calls = [
      people.maya.with_header("idempotency-key", "a").new_request("POST", "{hers}/break", ""),
      people.rita.with_header("idempotency-key", "b")
        .new_request("POST", "{hers}/failures", failure),
    ]

    replies = simulate(() => tasks.map_index(2, i => calls[i].send()))
    acknowledged = replies.count(reply => reply.end is :status(200))
    expect people.maya.get(hers).int_at("stops.size") >= acknowledged

    // A client that got no reply can't tell what was saved, so it tries again.
    expect calls.all(call => call.send().status() == 200)
    expect people.maya.get(hers).int_at("stops.size") == 2
  })
}

// ## Searches that try every route
// A search copies the requests that worked in its scene, and may not reach a route that has none.
// So each scene takes steps that have nothing to do with its secret, such as these two.

// Shows the search a withdrawal, and returns the path of the sitting that she has afterward.
fn enroll_after_a_withdrawal(instructor: TestClient, exam: Str, name: Str) -> Text {
  expect instructor.delete(enroll(instructor, exam, name)).status() == 204
  enroll(instructor, exam, name)
}

// Shows the search how to close a sitting, which only works once her time has run out.
fn sit_out_a_quiz(instructor: TestClient, student: TestClient, name: Str) {
  quiz = exam_of([section(:multiple_choice, 1), section(:written, 1), section(:diagram, 1)])
  hers = enroll(instructor, enter(instructor, quiz), name)
  expect step(student, hers, "begin") == "working"
  move_clock(5s)
  expect step(instructor, hers, "close") == "finished"
}

// This runs with her reasons and without them, and fails if any route answers an outsider
// differently.
test "nobody but her and her adviser can tell what her reasons are" {
  set_time_limit(5m)
  two_worlds.run(with_server, worlds => {
    people = open_campus()
    exam = enter_exam(people.ivan, "09:00:00")
    hers = enroll_after_a_withdrawal(people.ivan, exam, "maya")
    sit_out_a_quiz(people.ivan, people.maya, "maya")
    expect step(people.maya, hers, "begin") == "working"
    _ = worlds.secretly(
      owner: people.maya,
      outsiders: [people.ivan, people.rita, people.tom, anonymous()],
      () => people.ada.put("/students/maya/reasons", `{"text":"Blind since birth."}`),
    )
  })
}

test "nobody but her and her adviser can tell that a booking has a memo" {
  set_time_limit(5m)
  two_worlds.run(with_server, worlds => {
    people = open_campus()
    sit_out_a_quiz(people.ivan, people.maya, "maya")
    exam = enter_exam(people.ivan, "09:00:00")
    hers = enroll_after_a_withdrawal(people.ivan, exam, "maya")
    (from, until) = ("2027-03-01T09:05:00.000Z", "2027-03-01T18:00:00.000Z")
    give_leeway(people.ivan, exam, from, until)
    _ = worlds.secretly_either(
      owner: people.maya,
      outsiders: [people.ivan, log_in("registrar"), people.rita, people.pat, people.tom],
      () => book_with_memo(people.ada, hers, between(from, until), "Dialysis in the morning"),
      () => book_with_memo(people.ada, hers, between(from, until), ""),
    )

    skip_to("09:05:00")
    for (client, name) in [
      (people.maya, "begin"),
      (people.maya, "break"),
      (people.rita, "failures"),
      (people.ivan, "resume"),
      (people.maya, "hand-in"),
    ] {
      expect client.post("{hers}/{name}", `{}`).status() == 200
    }
  })
}

test "nobody who has seen her exam can tell what's in her notes" {
  set_time_limit(5m)
  two_worlds.run(with_server, worlds => {
    people = open_campus()
    for name in ["pat", "ivan"] {
      expect people.maya.put("/students/maya/shares/{name}", "").status() == 204
    }

    exam = enter_exam(people.ivan, "09:00:00")
    hers = enroll(people.ivan, exam, "maya")
    expect sections_for(people.pat, exam) == 1

    // This shows the search a withdrawal too, and Pat has to stay out through it.
    expect people.ivan.delete(hers).status() == 204
    _ = enroll(people.ivan, exam, "maya")
    sit_out_a_quiz(people.ivan, people.maya, "maya")
    expect step(people.maya, hers, "begin") == "working"
    _ = worlds.secretly_either(
      owner: people.maya,
      outsiders: [people.pat, people.ivan],
      () => people.tom.post("/students/maya/notes", `{"text":"Revise buffers."}`),
      () => people.tom.post("/students/maya/notes", `{"text":"Revise rings, and then gases."}`),
    )
  })
}

test "her tutor can't tell what she wrote during a sitting, once she has handed in" {
  set_time_limit(5m)
  two_worlds.run(with_server, worlds => {
    people = open_campus()
    sit_out_a_quiz(people.ivan, people.maya, "maya")
    exam = enter_exam(people.ivan, "09:00:00")
    hers = enroll_after_a_withdrawal(people.ivan, exam, "maya")
    expect step(people.maya, hers, "begin") == "working"
    _ = worlds.secretly_either(
      owner: people.maya,
      outsiders: [people.tom],
      () => people.maya.post("/students/maya/notes", `{"text":"Which gas is noble?"}`),
      () => people.maya.post("/students/maya/notes", `{"text":"Explain a buffer."}`),
    )

    expect ["break", "resume"].all(name => step(people.tom, hers, name) == "not_found")
    for name in ["break", "resume", "hand-in"] {
      expect people.maya.post("{hers}/{name}", `{}`).status() == 200
    }
  })
}

test "until their windows open, she and her helpers can't tell what the questions are" {
  set_time_limit(5m)
  two_worlds.run(with_server, worlds => {
    people = open_campus()
    sit_out_a_quiz(people.ivan, people.maya, "maya")
    another = enroll(people.ivan, enter_exam(people.ivan, "09:00:00"), "maya")
    expect step(people.maya, another, "begin") == "working"
    paper = exam_of(chemistry_sections(), "2028-03-01T09:00:00Z")
    entered = worlds.secretly_either(
      owner: people.ivan,
      outsiders: [people.maya, people.rita, people.pat, people.tom],
      () => people.ivan.post("/exams", paper),
      () => people.ivan.post("/exams", paper.replace(`ring."`, `ring.","Draw phenol."`)),
    )

    exam = "/exams/{entered.text_at("id")}"
    hers = enroll(people.ivan, exam, "maya")
    expect ["break", "resume", "hand-in"].all(name => step(people.maya, hers, name) == "scheduled")
    expect step(people.rita, hers, "failures") == "scheduled"
    for (client, name) in [
      (people.maya, "break"),
      (people.rita, "failures"),
      (people.maya, "resume"),
      (people.maya, "hand-in"),
    ] {
      expect client.post("{another}/{name}", `{}`).status() == 200
    }

    expect sections_for(people.ivan, exam) == 3
    expect [people.maya, people.rita, people.pat, people.tom].all(it => sections_for(it, exam) == 0)
  })
}

// One student with everyone around her. She has finished one exam, is in the middle of a second and
// has yet to begin a third.
fn set_up_customer(name: Str) -> Customer {
  passwords = "old_password={name}+password&new_password={name}+password"
  (student, adviser, instructor) = (
    as_user(name).with_login(sign_up(name).post("/password", passwords, :form)),
    appoint("{name}-adviser", "adviser"),
    appoint("{name}-instructor", "instructor"),
  )
  (reader, preparer, tutor) =
    (sign_up("{name}-reader"), sign_up("{name}-preparer"), sign_up("{name}-tutor"))
  registrar = log_in("registrar")
  file = "/students/{name}"
  granted = mayas_grants("{name}-reader", "{name}-preparer", "{name}-tutor")
  for reply in [
    registrar.put("{file}/adviser", "\{\"adviser\":\"{name}-adviser\"}"),
    adviser.put("{file}/grants", granted.replace(`"reader":`, `"gap_seconds":60,"reader":`)),
    adviser.put("{file}/reasons", "\{\"text\":\"{name} is blind.\"}"),
    tutor.post("{file}/notes", "\{\"text\":\"{name} should revise.\"}"),
    student.put("{file}/shares/{name}-preparer", ""),
  ] {
    expect reply.status() < 300
  }

  sit_out_a_quiz(instructor, student, name)
  exams = [0, 1, 2].map(_ => enter(instructor, exam_of(chemistry_sections(), title: name)))
  sittings = [
    enroll(instructor, exams[0], name),
    enroll(instructor, exams[1], name),
    enroll_after_a_withdrawal(instructor, exams[2], name),
  ]

  (earliest, latest) = ("2027-03-08T09:00:00.000Z", "2027-03-09T09:00:00.000Z")
  give_leeway(instructor, exams[2], earliest, latest)
  booked = book_with_memo(adviser, sittings[2], between(earliest, latest), "{name} has dialysis.")
  expect booked.text_at("starts_at") == earliest
  expect instructor.put(sittings[2], `{"starts_at":"2027-03-01T09:00:00Z"}`).status() == 200
  stand_in = sign_up("{name}-stand-in")
  expect name_stand_in(adviser, sittings[0], "{name}-stand-in").status() == 200
  expect adviser.delete("{sittings[0]}/reader").status() == 200
  expect name_stand_in(adviser, sittings[0], "{name}-stand-in").status() == 200

  for (client, which, action, phase) in [
    (student, 0, "begin", "working"),
    (student, 0, "hand-in", "finished"),
    (student, 1, "begin", "working"),
    (student, 1, "break", "resting"),
    (reader, 1, "failures", "interrupted"),
    (student, 1, "resume", "working"),
  ] {
    expect step(client, sittings[which], action) == phase
  }

  expect step(reader, sittings[1], "failures", brief_failure(student, sittings[1])) == "working"
  _ = end_exam(instructor, exams[0])
  expect sections_for(tutor, exams[0]) == 3 and sections_for(preparer, exams[2]) == 1
  expect [exams[2], "{exams[2]}/sittings"].all(path => instructor.get(path).status() == 200)
  expect step(student, sittings[1], "break") == "resting"  // so that the searches can resume
  spare = log_in(name)
  Customer {
    people: [student, adviser, instructor, reader, preparer, tutor, stand_in],
    staff: [registrar],
    staff_only: ["PUT /people/:name/position", "PUT /students/:student/adviser"],
    refused: [(instructor, "/students/*"), (tutor, "/students/:student/reasons")],
    leavers: [(spare, spare.new_request("POST", "/logout", ""))],
  }
}

test "each route keeps one student's circle from another's" {
  set_time_limit(5m)

  // People are named across circles on purpose: she shares with anyone, any student may be
  // enrolled, and anyone may be made a helper.
  access_test.run(with_server, set_up_customer, [
    :shared_input("PUT /students/:student/shares/:name", "name"),
    :shared_input("DELETE /students/:student/shares/:name", "name"),
    :shared_input("PUT /exams/:exam/sittings/:student", "student"),
    :shared_input("PUT /students/:student/grants", "reader"),
    :shared_input("PUT /students/:student/grants", "preparer"),
    :shared_input("PUT /students/:student/grants", "tutor"),
    :shared_input("PUT /exams/:exam/sittings/:student/reader", "reader"),
  ])
}

test "no sequence of requests breaks a rule or causes a panic" (seed: request_search.Seed) {
  set_time_limit(5m)
  request_search.run(with_server, seed, set_up_customer)
}
