import server/scenarios
import ./campus { enroll, enter_exam, open_campus, skip_to, step, with_server }
import ./finals { at, collisions_in, enter_final, grant, open_finals }

with scenarios

test "exams that fit for her classmates collide for her, until one is moved" {
  with_server(() => {
    people = open_campus()
    (first, second) = (enter_exam(people.ivan, "10:00:00"), enter_exam(people.ivan, "11:00:00"))
    for exam in [first, second] { _ = enroll(people.ivan, exam, "ben") }
    (hers, next) = (enroll(people.ivan, first, "maya"), enroll(people.ivan, second, "maya"))
    expect people.ivan.get("{first}/sittings/ben").json_at("collisions") == "[]"

    sitting = people.ivan.get(hers)
    expect sitting.int_at("collisions.size") == 1
    expect "/exams/{sitting.text_at("collisions.0.exam")}" == second
    expect sitting.text_at("collisions.0.from") == "2027-03-01T11:00:00.000Z"
    expect sitting.text_at("collisions.0.until") == "2027-03-01T11:45:00.000Z"

    expect people.ivan.put(next, `{"starts_at":"2027-03-01T11:44:59Z"}`).int_at("collisions.size")
      == 1
    expect people.ivan.put(next, `{"starts_at":"2027-03-01T11:45:00Z"}`).int_at("collisions.size")
      == 0
  })
}

test "a failure makes a new collision, and handing in ends it" {
  with_server(() => {
    people = open_campus()
    hers = enroll(people.ivan, enter_exam(people.ivan, "09:30:00"), "maya")
    next = enroll(people.ivan, enter_exam(people.ivan, "11:30:00"), "maya")
    skip_to("09:30:00")
    expect step(people.maya, hers, "begin") == "working"
    expect step(people.rita, hers, "failures") == "interrupted"
    skip_to("09:44:00")
    expect people.maya.get(next).int_at("collisions.size") == 0
    skip_to("09:46:00")
    expect people.maya.get(next).int_at("collisions.size") == 1
    expect step(people.maya, hers, "hand-in") == "finished"
    expect people.maya.get(next).int_at("collisions.size") == 0
  })
}

test "a reader who is needed elsewhere is a collision, which doesn't say where" {
  with_server(() => {
    people = open_campus()
    expect people.ada.put("/students/ben/grants", `{"reader":"rita"}`).status() == 200
    hers = enroll(people.ivan, enter_exam(people.ivan, "10:00:00"), "maya")
    _ = enroll(people.ivan, enter_exam(people.ivan, "11:30:00"), "ben")
    expect people.maya.get(hers).json_at("collisions.0")
      == `{"role":"reader","exam":null,"from":"2027-03-01T11:30:00.000Z",`
        + `"until":"2027-03-01T11:45:00.000Z"}`

    // Rita has an exam of her own, too.
    own = enroll(people.ivan, enter_exam(people.ivan, "09:30:00"), "rita")
    expect people.maya.get(hers).int_at("collisions.size") == 2
    expect people.rita.get(own).text_at("collisions.0.role") == "student"
  })
}

test "a gap makes exams that are back to back collide, and moves no deadline" {
  with_server(() => {
    people = open_finals()
    exams = [at("09:00"), at("12:00")].map(start => enter_final(people.ivan, start))
    his = exams.map(exam => enroll(people.ivan, exam, "ben"))
    expect his.all(sitting => collisions_in(people.ada, sitting).is_empty())

    grant(people, "ben", gap_seconds: 1_800)
    for i, sitting in his {
      expect collisions_in(people.ada, sitting) == ["student 12:00-12:30"]
      shown = people.ada.get(sitting)
      expect "/exams/{shown.text_at("collisions.0.exam")}" == exams[1 - i]
      expect shown.text_at("deadline") == [at("12:00"), at("15:00")][i]
      expect shown.int_at("grants.gap_seconds") == 1_800
    }

    expect people.ivan.put(his[1], `{"starts_at":"2027-04-05T12:30:00Z"}`).json_at("collisions")
      == "[]"
  })
}

test "a gap doesn't count where someone is needed as a reader" {
  with_server(() => {
    people = open_finals()
    grant(people, "maya", gap_seconds: 86_400, reader: each("rita", "ben"))
    grant(people, "ben", gap_seconds: 86_400)
    his = enroll(people.ivan, enter_final(people.ivan, at("09:00")), "ben")
    hers = enroll(people.ivan, enter_final(people.ivan, at("12:00")), "maya")
    expect [his, hers].all(sitting => collisions_in(people.ada, sitting).is_empty())
  })
}

test "a gap never stops her from beginning, and ends with the sitting" {
  with_server(() => {
    people = open_finals()
    grant(people, "ben", gap_seconds: 86_400)
    first = enroll(people.ivan, enter_final(people.ivan, "2027-03-01T09:00:00Z"), "ben")
    next = enroll(people.ivan, enter_final(people.ivan, "2027-03-01T12:10:00Z"), "ben")
    ending = each("missed", "out_of_time", "finished")
    if ending != "missed" { expect step(people.ben, first, "begin") == "working" }
    expect collisions_in(people.ben, next).size == 1
    if ending == "finished" { expect step(people.ben, first, "hand-in") == "finished" }

    skip_to("12:10:00")
    expect people.ben.get(first).text_at("phase") == ending
    expect [first, next].all(sitting => collisions_in(people.ben, sitting).is_empty())
    expect step(people.ben, next, "begin") == "working"
  })
}
