import tasks
import server/scenarios { move_clock }
import ./campus {
  begin_and_hand_in, end_exam, enroll, log_in, mayas_grants, open_campus, open_campus_with, outcome,
  sections_for, skip_to, step, with_server,
}
import ./sample_exams { enter_exam, enter_short_exam }

with scenarios

test "she and her reader have the questions only while her clock runs" {
  with_server(() => {
    people = open_campus()
    exam = enter_exam(people.ivan, "10:00:00")
    hers = enroll(people.ivan, exam, "maya")

    // The same idempotency key each time mustn't bring back an earlier answer.
    pair = [people.maya, people.rita].map(client => client.with_header("idempotency-key", "k"))
    skip_to("10:00:00")
    expect pair.all(client => sections_for(client, exam) == 0)
    for (client, name, count) in [
      (people.maya, "begin", 3),
      (people.maya, "break", 0),
      (people.maya, "resume", 3),
      (people.rita, "failures", 0),
      (people.maya, "resume", 3),
    ] {
      _ = step(client, hers, name)
      expect pair.all(one => sections_for(one, exam) == count)
    }

    skip_to("11:24:59")
    expect pair.all(client => sections_for(client, exam) == 3)
    skip_to("11:25:01")
    expect pair.all(client => sections_for(client, exam) == 0)
  })
}

test "her preparer has just the diagrams, from a day ahead until she begins" {
  with_server(() => {
    people = open_campus()
    exam = enter_exam(people.ivan, "10:00:00")
    hers = "{exam}/sittings/maya"
    expect people.ivan.put(hers, `{"starts_at":"2027-03-02T10:00:00Z"}`).status() == 201
    skip_to("09:59:59")
    expect sections_for(people.pat, exam) == 0
    skip_to("10:00:00")
    expect people.pat.post("{exam}/questions", "").json_at("sections")
      == `[{"kind":"diagram","questions":["Name this benzene ring."]}]`

    move_clock(24h)
    expect step(people.maya, hers, "begin") == "working"
    expect sections_for(people.pat, exam) == 0
  })
}

test "her preparer is out once she has missed the sitting, and back in when it's moved" {
  with_server(() => {
    people = open_campus()
    granted = `{"preparer":"pat","preparation_seconds":600}`
    expect people.ada.put("/students/maya/grants", granted).status() == 200
    an_hour_ago = "2027-03-01T08:00:00Z"
    exam = enter_short_exam(people.ivan, an_hour_ago)
    hers = enroll(people.ivan, exam, "maya")
    expect sections_for(people.pat, exam) == 0

    repeated = people.ivan.put(hers, `{}`)
    expect repeated.status() == 200 and repeated.text_at("phase") == "missed"
    expect people.ivan.put(hers, `{"starts_at":"2027-03-01T09:05:00Z"}`).status() == 200
    expect people.pat.post("{exam}/questions", "").json_at("sections")
      == `[{"kind":"diagram","questions":["Name this benzene ring."]}]`
  })
}

test "her tutor waits for everyone: those out of time, and those who never came" {
  with_server(() => {
    people = open_campus()
    exam = enter_exam(people.ivan, "09:00:00")
    (hers, his) = (enroll(people.ivan, exam, "maya"), enroll(people.ivan, exam, "ben"))
    absent = enroll(people.ivan, exam, "ada")
    expect step(people.maya, hers, "begin") == "working"
      and step(people.ben, his, "begin") == "working"
    expect step(people.maya, hers, "hand-in") == "finished"
    expect sections_for(people.tom, exam) == 0

    skip_to("20:00:00")
    expect people.ivan.delete(absent).status() == 204
    expect sections_for(people.tom, exam) == 0
    expect step(people.ivan, exam, "end") == "not_finished"
    expect step(people.ivan, his, "close") == "finished"

    // The exam hasn't ended, so there can still be a make-up sitting. This one is missed.
    _ = enroll(people.ivan, exam, "ada")
    expect sections_for(people.tom, exam) == 0
    expect people.ivan.get(absent).text_at("phase") == "missed"
    expect step(people.ivan, exam, "end") == "not_finished"
    expect people.ivan.delete(absent).status() == 204
    _ = end_exam(people.ivan, exam)
    expect sections_for(people.tom, exam) == 3
    expect outcome(people.ivan.put(absent, `{}`)) == "409 exam_ended"
  })
}

test "when she sits before the class is enrolled, her tutor waits until the exam is ended" {
  with_server(() => {
    people = open_campus_with(maya: `{"tutor":"tom"}`)
    exam = enter_short_exam(people.ivan, "2027-03-02T09:00:00Z")
    (hers, his) = ("{exam}/sittings/maya", "{exam}/sittings/ben")
    expect people.ivan.put(hers, `{"starts_at":"2027-03-01T09:00:00Z"}`).status() == 201
    begin_and_hand_in(people.maya, hers)
    expect sections_for(people.tom, exam) == 0
    shut = people.tom.get("/students/maya/windows")
    expect shut.json_at("items.0.windows.0.opens_at") == "null"
    expect shut.json_at("items.0.windows.0.is_open") == "false"

    _ = enroll(people.ivan, exam, "ben")
    expect outcome(people.ivan.post("{exam}/end", "")) == "409 not_finished"
    expect people.ivan.delete(his).status() == 204
    skip_to("09:30:00")
    ended_at = end_exam(people.ivan, exam)

    skip_to("09:40:00")
    expect sections_for(people.tom, exam) == 2
    opened = people.tom.get("/students/maya/windows")
    expect opened.text_at("items.0.windows.0.opens_at") == ended_at
    expect opened.json_at("items.0.windows.0.is_open") == "true"
    expect outcome(people.ivan.put(his, `{}`)) == "409 exam_ended"
  })
}

test "when a late enrollment races the ending and her tutor, he gets the paper only if it lost" {
  with_server(() => {
    people = open_campus()
    exam = enter_exam(people.ivan, "09:00:00")
    hers = enroll(people.ivan, exam, "maya")
    begin_and_hand_in(people.maya, hers)
    calls = [
      log_in("registrar").new_request("POST", "{exam}/end", ""),
      people.ivan.new_request("PUT", "{exam}/sittings/ben", `{}`),
      people.tom.new_request("POST", "{exam}/questions", ""),
    ]

    statuses = simulate(only: [], () => tasks.map_index(3, i => calls[i].send().status()))
    expect statuses == [200, 409, 200] or statuses == [200, 409, 403] or statuses == [409, 201, 403]
  })
}

test "a helper who is replaced is out at once, and someone with no role gets nothing" {
  with_server(() => {
    people = open_campus()
    exam = enter_exam(people.ivan, "09:00:00")
    hers = enroll(people.ivan, exam, "maya")
    expect sections_for(people.ivan, exam) == 3
    expect people.ada.put("/students/maya/grants", mayas_grants(reader: "pat")).status() == 200
    expect people.pat.get("/me").json_at("helps") == `["maya"]`
    expect step(people.maya, hers, "begin") == "working"
    expect sections_for(people.pat, exam) == 3
    for outsider in [people.rita, people.ben, people.ada, log_in("registrar")] {
      expect outsider.post("{exam}/questions", "").status() == 404
    }
  })
}
