import tasks
import server/scenarios { move_clock, power_loss, start }
import ./campus { enroll, moment_at, open_campus, skip_to, step, today_at, with_server }
import ./sample_exams { enter_exam, enter_short_exam }

with scenarios

test "her deadline moves by exactly her breaks and failures, even across a power loss" {
  with_server(() => {
    people = open_campus()
    hers = enroll(people.ivan, enter_exam(people.ivan, "10:00:00"), "maya")
    expect step(people.maya, hers, "begin") == "scheduled"
    skip_to("10:02:00.700")
    expect step(people.maya, hers, "begin") == "working"
    skip_to("10:30:00")
    expect step(people.maya, hers, "break") == "resting"
    power_loss()
    start([])
    skip_to("10:35:00.250")
    expect step(people.maya, hers, "resume") == "working"
    skip_to("10:50:00")
    expect step(people.rita, hers, "failures", `{"from":"2027-03-01T10:48:00Z"}`) == "interrupted"
    skip_to("11:00:00")
    expect step(people.ivan, hers, "resume") == "working"

    sitting = people.maya.get(hers)
    rested = moment_at(sitting, "stops.0.until") - moment_at(sitting, "stops.0.from")
    failed = moment_at(sitting, "stops.1.until") - today_at("10:48:00")
    expect moment_at(sitting, "deadline")
      == moment_at(sitting, "began_at") + 5_100s + rested + failed
    expect moment_at(sitting, "deadline").round_down(1s) == today_at("11:44:00")
    expect sitting.int_at("rest_seconds_left") == 900
      and sitting.text_at("stops.1.recorded_by") == "rita"

    skip_to("11:44:00")
    expect step(people.ivan, hers, "close") == "working"
    skip_to("11:44:01")
    expect step(people.maya, hers, "break") == "out_of_time"
    expect step(people.ivan, hers, "close") == "finished"
    expect step(people.rita, hers, "failures") == "finished"
  })
}

test "a failure that's reported after her deadline still gives her the time" {
  with_server(() => {
    people = open_campus()
    hers = enroll(people.ivan, enter_exam(people.ivan, "09:00:00"), "maya")
    expect step(people.maya, hers, "begin") == "working"
    skip_to("12:00:00")
    failure = `{"from":"2027-03-01T10:00:00Z","until":"2027-03-01T10:07:13Z"}`
    expect step(people.ada, hers, "failures", failure) == "interrupted"
    expect step(people.ivan, hers, "close") == "interrupted"
    skip_to("14:00:00")
    expect people.maya.post("{hers}/resume", "").int_at("seconds_left") == 433
  })
}

test "her reader can't use up the failures that her instructor may have to record" {
  with_server(() => {
    people = open_campus()
    hers = enroll(people.ivan, enter_short_exam(people.ivan), "maya")
    expect step(people.maya, hers, "begin") == "working"
    skip_to("09:02:00")
    over = `{"from":"2027-03-01T09:01:00Z","until":"2027-03-01T09:01:01Z"}`
    for _ in 0..100 {
      expect step(people.rita, hers, "failures", over) == "working"
    }

    expect people.rita.post("{hers}/failures", over).status() == 409
    expect step(people.ivan, hers, "failures") == "interrupted"
    expect step(people.maya, hers, "resume") == "working"
  })
}

test "each step is refused to those it isn't for" {
  with_server(() => {
    people = open_campus()
    hers = enroll(people.ivan, enter_exam(people.ivan, "09:00:00"), "maya")
    expect step(people.ivan, hers, "begin") == "forbidden"
    expect step(people.maya, hers, "begin") == "working"
    expect step(people.maya, hers, "failures") == "forbidden"
    expect step(people.maya, hers, "break") == "resting"
    for other in [people.ivan, people.ada, people.rita] {
      for name in ["break", "resume", "hand-in"] { expect step(other, hers, name) == "forbidden" }
    }

    expect step(people.rita, hers, "close") == "forbidden"
    expect step(people.tom, hers, "failures") == "not_found"
    expect step(people.maya, hers, "hand-in") == "finished"
  })
}

test "a failure during her break doesn't let her instructor end the break" {
  with_server(() => {
    people = open_campus()
    hers = enroll(people.ivan, enter_exam(people.ivan, "09:00:00"), "maya")
    expect step(people.maya, hers, "begin") == "working"
    expect step(people.maya, hers, "break") == "resting"
    expect step(people.ivan, hers, "failures") == "interrupted"
    expect step(people.ivan, hers, "resume") == "resting"
    expect step(people.ivan, hers, "resume") == "forbidden"
    skip_to("09:21:00")
    expect people.maya.get(hers).text_at("phase") == "working"
  })
}

test "rest that a failure gives back during her break makes the break last longer" {
  with_server(() => {
    people = open_campus()
    hers = enroll(people.ivan, enter_exam(people.ivan, "09:00:00"), "maya")
    expect step(people.maya, hers, "begin") == "working"
    skip_to("09:10:00")
    expect step(people.maya, hers, "break") == "resting"
    skip_to("09:25:00")
    failure = `{"from":"2027-03-01T09:10:00Z","until":"2027-03-01T09:25:00Z"}`
    told = people.rita.post("{hers}/failures", failure)
    expect told.int_at("rest_seconds_left") == 1_200

    skip_to("09:44:59")
    expect people.maya.get(hers).text_at("phase") == "resting"
    expect people.maya.get(hers).int_at("seconds_left") == told.int_at("seconds_left")
    skip_to("09:45:01")
    expect people.maya.get(hers).text_at("phase") == "working"
  })
}

test "her break goes on after a failure that outlasts it" {
  with_server(() => {
    people = open_campus()
    hers = enroll(people.ivan, enter_exam(people.ivan, "09:00:00"), "maya")
    expect step(people.maya, hers, "begin") == "working"
    skip_to("09:10:00")
    expect step(people.maya, hers, "break") == "resting"
    skip_to("09:15:00")
    expect step(people.rita, hers, "failures") == "interrupted"
    skip_to("09:40:00")
    expect step(people.ivan, hers, "resume") == "resting"

    // She had used five of her twenty minutes.
    skip_to("09:54:59")
    expect people.maya.get(hers).text_at("phase") == "resting"
    skip_to("09:55:01")
    expect people.maya.get(hers).text_at("phase") == "working"
  })
}

test "once she has begun, new grants and her instructor can't take time from her" {
  with_server(() => {
    people = open_campus()
    hers = enroll(people.ivan, enter_exam(people.ivan, "09:00:00"), "maya")
    later = enroll(people.ivan, enter_exam(people.ivan, "15:00:00"), "maya")
    expect step(people.maya, hers, "begin") == "working"
    expect people.ada.put("/students/maya/grants", `{}`).status() == 200
    expect people.ivan.put(hers, `{}`).status() == 409 and people.ivan.delete(hers).status() == 409
    expect people.maya.get(hers).int_at("working_seconds") == 5_100
    expect people.maya.get(later).int_at("working_seconds") == 3_600
  })
}

test "a missed sitting can be moved to another time" {
  with_server(() => {
    people = open_campus()
    hers = enroll(people.ivan, enter_exam(people.ivan, "09:00:00"), "maya")
    skip_to("10:44:59")
    expect people.maya.get(hers).text_at("phase") == "ready"
    skip_to("10:45:00")
    expect step(people.maya, hers, "begin") == "missed"
    expect people.ivan.put(hers, `{"starts_at":"2027-03-01T10:45:00Z"}`).status() == 200
    expect people.maya.post("{hers}/begin", "").int_at("seconds_left") == 5_100
  })
}

test "of two exams that she begins at once, only one clock runs" {
  with_server(() => {
    people = open_campus()
    both = [0, 1].map(_ => enroll(people.ivan, enter_exam(people.ivan, "09:00:00"), "maya"))
    phases = simulate(only: [], () => tasks.map_index(2, i => step(people.maya, both[i], "begin")))
    expect phases.sorted() == ["in_another_exam", "working"]

    // She may turn to the other while one is interrupted, and then has to finish it first.
    (first, second) = if phases[0] == "working" { (both[0], both[1]) } else { (both[1], both[0]) }
    expect step(people.rita, first, "failures") == "interrupted"
    expect step(people.maya, second, "begin") == "working"
    expect step(people.maya, second, "break") == "resting"
    expect step(people.maya, first, "resume") == "in_another_exam"
    expect step(people.maya, second, "hand-in") == "finished"
    expect step(people.maya, first, "resume") == "working"
  })
}

test "a failure that's over doesn't let a second clock start when the machine's is set back" {
  with_server(() => {
    people = open_campus()
    both = [0, 1].map(_ => enroll(people.ivan, enter_exam(people.ivan, "09:00:00"), "maya"))
    expect step(people.maya, both[0], "begin") == "working"
    skip_to("09:30:00")
    failure = `{"from":"2027-03-01T09:20:00Z","until":"2027-03-01T09:30:00Z"}`
    expect step(people.rita, both[0], "failures", failure) == "working"
    move_clock(-5s)
    expect step(people.maya, both[1], "begin") == "in_another_exam"
  })
}
