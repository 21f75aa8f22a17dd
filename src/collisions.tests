import server/scenarios
import ./campus { enroll, enter_exam, open_campus, skip_to, step, with_server }

with scenarios

test "exams that fit for her classmates collide for her, until one is moved" {
  with_server(() => {
    people = open_campus()
    (first, second) = (enter_exam(people.ivan, "10:00:00"), enter_exam(people.ivan, "11:00:00"))
    for exam in [first, second] { _ = enroll(people.ivan, exam, "ben") }
    (hers, next) = (enroll(people.ivan, first, "maya"), enroll(people.ivan, second, "maya"))
    expect people.ivan.get("{first}/sittings/ben").json_at("collisions") == "[]"

    sitting = people.ivan.get(hers)
    expect sitting.int_at("collisions.size") == 1
    expect "/exams/{sitting.text_at("collisions.0.exam")}" == second
    expect sitting.text_at("collisions.0.from") == "2027-03-01T11:00:00.000Z"
    expect sitting.text_at("collisions.0.until") == "2027-03-01T11:45:00.000Z"

    expect people.ivan.put(next, `{"starts_at":"2027-03-01T11:44:59Z"}`).int_at("collisions.size")
      == 1
    expect people.ivan.put(next, `{"starts_at":"2027-03-01T11:45:00Z"}`).int_at("collisions.size")
      == 0
  })
}

test "a failure makes a new collision, and handing in ends it" {
  with_server(() => {
    people = open_campus()
    hers = enroll(people.ivan, enter_exam(people.ivan, "09:30:00"), "maya")
    next = enroll(people.ivan, enter_exam(people.ivan, "11:30:00"), "maya")
    skip_to("09:30:00")
    expect step(people.maya, hers, "begin") == "working"
    expect step(people.rita, hers, "failures") == "interrupted"
    skip_to("09:44:00")
    expect people.maya.get(next).int_at("collisions.size") == 0
    skip_to("09:46:00")
    expect people.maya.get(next).int_at("collisions.size") == 1
    expect step(people.maya, hers, "hand-in") == "finished"
    expect people.maya.get(next).int_at("collisions.size") == 0
  })
}

test "a reader who is needed elsewhere is a collision, which doesn't say where" {
  with_server(() => {
    people = open_campus()
    expect people.ada.put("/students/ben/grants", `{"reader":"rita"}`).status() == 200
    hers = enroll(people.ivan, enter_exam(people.ivan, "10:00:00"), "maya")
    _ = enroll(people.ivan, enter_exam(people.ivan, "11:30:00"), "ben")
    expect people.maya.get(hers).json_at("collisions.0")
      == `{"role":"reader","exam":null,"from":"2027-03-01T11:30:00.000Z",`
        + `"until":"2027-03-01T11:45:00.000Z"}`

    // Rita has an exam of her own, too.
    own = enroll(people.ivan, enter_exam(people.ivan, "09:30:00"), "rita")
    expect people.maya.get(hers).int_at("collisions.size") == 2
    expect people.rita.get(own).text_at("collisions.0.role") == "student"
  })
}
