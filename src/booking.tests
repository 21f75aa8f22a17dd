import tasks
import server/scenarios { move_clock }
import ./campus { appoint, enroll, log_in, skip_to, step, with_server }
import ./finals {
  at, between, book_in, booking_of, collisions_in, give_leeway, grant, name_stand_in,
  open_campus_sharing_a_reader,
}
import ./grants { Grants }
import ./sample_exams { enter, enter_final, exam_of, section }
import ./state { Exam }
import ./timetables { Brief, Entry, Tick, time_of, Timetable }

const next_midnight = "2027-04-06T00:00:00.000Z"

fn whole_day() -> Text { between(at("00:00"), next_midnight) }

test "a booking needs leeway, and one period that holds her work and rest" with scenarios {
  with_server(() => {
    people = open_campus_sharing_a_reader()
    grant(people, "maya", rest_seconds: 1_800, gap_seconds: 1_800)
    first = enroll(people.ivan, enter_final(people.ivan, at("09:00")), "maya")
    physics = enter_final(people.ivan, at("12:00"))
    hers = enroll(people.ivan, physics, "maya")
    expect book_in(people.ada, hers, [between(at("08:00"), at("18:00"))]) == "no_leeway"

    give_leeway(people.ivan, physics, at("08:00"), at("13:00"))
    expect book_in(people.ada, hers, [between(at("08:00"), at("16:00"))]) == "no_free_time"
    halves = [between(at("08:00"), at("14:00")), between(at("14:00"), at("18:00"))]
    expect book_in(people.ada, hers, halves) == "no_free_time"
    expect people.ada.get(hers).text_at("starts_at") == at("12:00")

    expect book_in(people.ada, hers, [between(at("08:00"), at("16:30"))]) == at("13:00")
    expect people.ada.get("/collisions").json_at("items") == "[]"
    expect people.ada.get(first).text_at("starts_at") == at("09:00")
  })
}

test "only her adviser books, with 1 to 100 periods that each have a length" with scenarios {
  with_server(() => {
    people = open_campus_sharing_a_reader()
    exam = enter_final(people.ivan, at("09:00"))
    hers = enroll(people.ivan, exam, "maya")
    give_leeway(people.ivan, exam, at("10:00"), at("13:00"))
    (path, body) = ("{hers}/book", booking_of([whole_day()]))
    for insider in [people.maya, people.rita, people.ivan, log_in("registrar")] {
      expect insider.post(path, body).status() == 403
    }

    for outsider in [people.tom, people.ben, appoint("other", "adviser")] {
      expect outsider.post(path, body).status() == 404
    }

    for periods in [
      List<Text>(),
      List.filled(101, whole_day()),
      [whole_day(), between(at("09:00"), at("09:00"))],
      [between(at("18:00"), at("09:00"))],
    ] {
      expect people.ada.post(path, booking_of(periods)).status() == 400
    }

    expect people.ada.get(hers).text_at("starts_at") == at("09:00")
    expect book_in(people.ada, hers, List.filled(100, whole_day())) == at("10:00")
    forever_long = between("0001-01-01T00:00:00Z", "9999-12-31T23:59:59Z")
    expect book_in(people.ada, hers, [forever_long]) == at("10:00")
  })
}

test "a booking takes the start nearest the exam's, and the later of two as near" with scenarios {
  with_server(() => {
    people = open_campus_sharing_a_reader()
    grant(people, "ben", gap_seconds: 1_800)
    exam = enter_final(people.ivan, at("09:00"))
    (hers, his) = (enroll(people.ivan, exam, "maya"), enroll(people.ivan, exam, "ben"))
    give_leeway(people.ivan, exam, at("00:00"), next_midnight)
    expect book_in(people.ada, his, [whole_day()]) == at("06:00")
    grant(people, "maya")
    expect book_in(people.ada, his, [whole_day()]) == at("12:00")
    expect people.ada.get(hers).text_at("starts_at") == at("09:00")

    // With a reader of his own he can go back, and he keeps that reader.
    expect name_stand_in(people.ada, his, "pat").status() == 200
    expect book_in(people.ada, his, [whole_day()]) == at("09:00")
    expect people.pat.get(his).status() == 200
  })
}

test "a sitting that has begun can't be booked, with or without leeway" with scenarios {
  with_server(() => {
    people = open_campus_sharing_a_reader()
    exam = enter_final(people.ivan, "2027-03-01T09:00:00Z")
    hers = enroll(people.ivan, exam, "maya")
    if each(false, true) { give_leeway(people.ivan, exam, at("00:00"), next_midnight) }
    for name in ["begin", "hand-in"] {
      _ = step(people.maya, hers, name)
      expect book_in(people.ada, hers, [whole_day()]) == "already_begun"
    }
  })
}

test "a start is only brought forward if her preparer still has all their time" with scenarios {
  with_server(() => {
    people = open_campus_sharing_a_reader()
    granted = `{"extra_time":{"written":50},"rest_seconds":1800,"reader":"rita","tutor":"tom",`
      + `"preparer":"pat","preparation_seconds":259200}`
    expect people.ada.put("/students/maya/grants", granted).status() == 200
    exam = enter(people.ivan, exam_of([section(:diagram, 3_600)], "2027-03-11T09:00:00Z"))
    hers = enroll(people.ivan, exam, "maya")
    give_leeway(people.ivan, exam, "2027-03-01T09:00:00.000Z", "2027-03-11T09:00:00.000Z")

    tomorrow = between("2027-03-02T00:00:00Z", "2027-03-03T00:00:00Z")
    expect book_in(people.ada, hers, [tomorrow]) == "no_free_time"
    fifth_day = between("2027-03-06T00:00:00Z", "2027-03-07T00:00:00Z")
    expect book_in(people.ada, hers, [fifth_day]) == "2027-03-06T22:30:00.000Z"
    expect people.pat.get("/students/maya/windows").text_at("items.0.windows.0.opens_at")
      == "2027-03-03T22:30:00.000Z"

    // A start that's already too near can still be put off.
    expect people.ivan.put(hers, `{"starts_at":"2027-03-02T09:00:00Z"}`).status() == 200
    expect book_in(people.ada, hers, [tomorrow]) == "2027-03-02T22:30:00.000Z"

    // She has no preparer in an exam without diagrams.
    written = enter_final(people.ivan, "2027-03-11T09:00:00Z")
    give_leeway(people.ivan, written, "2027-03-01T09:00:00.000Z", "2027-03-11T09:00:00.000Z")
    expect book_in(people.ada, enroll(people.ivan, written, "maya"), [tomorrow])
      == "2027-03-02T19:00:00.000Z"
  })
}

test "a missed sitting is booked for the next whole second, with all her time" with scenarios {
  with_server(() => {
    people = open_campus_sharing_a_reader()
    (yesterday, tomorrow) = ("2027-02-28T09:00:00.000Z", "2027-03-02T09:00:00.000Z")
    exam = enter_final(people.ivan, yesterday)
    hers = enroll(people.ivan, exam, "maya")
    give_leeway(people.ivan, exam, yesterday, tomorrow)
    expect step(people.maya, hers, "begin") == "missed"

    skip_to("09:05:00")
    expect book_in(people.ada, hers, [between(yesterday, tomorrow)]) == "2027-03-01T09:05:01.000Z"
    expect step(people.maya, hers, "begin") == "scheduled"
    move_clock(1s)
    expect people.maya.post("{hers}/begin", "").int_at("seconds_left") == 10_800
  })
}

test "when two bookings race for a reader's one free time, just one gets it" with scenarios {
  with_server(() => {
    people = open_campus_sharing_a_reader()
    exam = enter_final(people.ivan, at("09:00"))
    both = ["maya", "ben"].map(student => enroll(people.ivan, exam, student))
    for sitting in both {
      expect people.ivan.put(sitting, `{"starts_at":"2027-04-05T18:00:00Z"}`).status() == 200
    }

    give_leeway(people.ivan, exam, at("09:00"), at("10:00"))
    answers =
      simulate(only: [], () => tasks.map_index(2, i => book_in(people.ada, both[i], [whole_day()])))
    expect answers.sorted() == [at("09:00"), "no_free_time"]
    for i, sitting in both {
      expect people.ada.get(sitting).text_at("starts_at")
        == if answers[i] == "no_free_time" { at("18:00") } else { at("09:00") }
      expect collisions_in(people.ada, sitting).is_empty()
    }
  })
}

// ## A plain version, which tries every second

data Wish {
  entry: Entry,
  exam_start: Tick,
  leeway: (Tick, Tick),
  periods: List<(Tick, Tick)>,
  preparation: Brief?,
}

// These timetables have no stops, so her time runs out once its length has passed.
fn leaves_her_gap(state: State, student_id: Str, now: Moment, start: Moment) -> Bool {
  state.sittings.all_with_key(it => it.student, student_id).values().all(sitting => {
    timer = sitting.timer else return true
    runs_out = timer.began_at + timer.allowance.working
    ended = min(timer.finished_at else runs_out, runs_out)
    now < ended or ended + state.grants_of(student_id).gap_seconds * 1s <= start
  })
}

fn will_do(state: State, key: SittingKey, periods: [Period], now: Moment, start: Moment) -> Bool {
  leeway = state.leeways.get(key.0) else return false
  (granted, present) = (state.grants_of(key.1), state.sitting(key))
  end = start + (state.exam(key.0).sections[0].seconds + granted.rest_seconds) * 1s
  rushes_preparer = start < present.starts_at
    and granted.preparer is not none
    and start - now < granted.preparation_seconds * 1s

  var moved = copy state
  moved.sittings.put(key, Sitting { ..present, starts_at: start })
  now < start
    and leeway.from <= start <= leeway.until
    and periods.any(period => period.from <= start and end <= period.until)
    and collisions.of(moved, key, now).is_empty()
    and leaves_her_gap(state, key.1, now, start)
    and not rushes_preparer
}

test "a booking agrees with a plain search, and gives nobody a collision" (
  others: Timetable,
  wish: Wish,
) {
  entry = Entry { ..wish.entry, progress: :not_begun }
  var state = Timetable { ..others, entries: [entry] + others.entries.first_items(5) }.state()
  key: SittingKey = ("0", entry.student.name)
  (now, target) = (others.now(), time_of(wish.exam_start))
  state.exams.put(key.0, Exam { ..state.exam(key.0), starts_at: target })
  if wish.preparation is some(seconds) {
    granted = Grants { ..state.grants_of(key.1), preparer: "pat", preparation_seconds: seconds + 1 }
    state.grants.put(key.1, granted)
  }

  // These ranges are mostly wide, so that the collisions often decide.
  (from, until) = (time_of(wish.leeway.0 / 4), time_of(60 - wish.leeway.1 / 2))
  state.leeways.put(key.0, Leeway { from, until })
  periods = wish.periods.map(((first, length)) => Period {
    from: time_of(first),
    until: time_of(first) + (61 - length) * 500ms,
  })

  starts = List
    .filled_by(31, second => Moment.from_seconds(second))
    .filter(start => will_do(state, key, periods, now, start))
  var booked = copy state
  best = starts.reversed().min_by(start => (start - target).abs()) else {
    expect move_to_free_time(edit booked, key, periods, now) fails error.Error { status: 409, .. }
    expect booked.sittings.all().to_list() == state.sittings.all().to_list()
    return
  }

  move_to_free_time(edit booked, key, periods, now)
  expect booked.sitting(key) == Sitting { ..state.sitting(key), starts_at: best }
  for other in state.sittings.all().keys().filter(it => it != key) {
    expect booked.sitting(other) == state.sitting(other)
    earlier = collisions.of(state, other, now)
    expect collisions.of(booked, other, now).all(found => earlier.has(found))
  }
}
