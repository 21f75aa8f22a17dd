// These tests break each rule in `State.rules` on purpose. The routes never do, so nothing else
// would notice if a rule were weakened.

pub fn empty_state() -> State { State {} }

pub fn sample() -> State {
  var state = State {}
  state.people.insert("ada", Person { name: "ada", position: :adviser })
  state.people.insert("maya", Person { name: "maya", adviser: "ada" })
  state.exams.insert("exam", Exam {
    instructor: "ivan",
    title: "Chemistry",
    starts_at: Moment.epoch(),
    sections: [Section { kind: :written, seconds: 3_600 }],
  })

  state.papers.insert("exam", Private("exam", Paper { sections: [] }))
  set_timer(edit state, "maya", begun())
  set_timer(edit state, "ben", handed_in())
  state.sightings.insert(("exam", "pat"), Moment.epoch())
  state.endings.insert("past", Moment.epoch())
  state
}

// Returns whether the rules let `user_id` make this edit to the sample.
fn is_allowed(user_id: Str, make_edit: fn(edit State)) -> Bool {
  is_allowed_in(sample(), user_id, make_edit)
}

fn is_allowed_in(before: State, user_id: Str, make_edit: fn(edit State)) -> Bool {
  role = if user_id == "registrar" { registrar_role } else { ordinary_role }
  var after = copy before, tx = saved_state.fake_tx(user_id, Moment.epoch(), role)
  make_edit(edit after)
  saved_state.run_rules(before, after, edit tx)
  tx.broken_rule is none
}

test "nobody is removed" {
  expect not is_allowed("registrar", state => state.people.remove("maya"))
}

test "only the registrar gives out positions and advisers" {
  expect is_allowed("bo", state => state.people.put("bo", Person { name: "bo" }))
  advised = Person { name: "ada", position: :adviser, adviser: "bo" }
  expect is_allowed("registrar", state => state.people.put("ada", advised))
  expect not is_allowed("ada", state => state.people.put("ada", advised))
  instructor = Person { name: "bo", position: :instructor }
  expect not is_allowed("bo", state => state.people.put("bo", instructor))
}

test "only her adviser changes her grants and their reasons" {
  reasons = Private("maya", Reasons { text: "Blind." })
  for user in ["ada", "maya", "registrar"] {
    expect is_allowed(user, state => state.grants.put("maya", Grants {})) == (user == "ada")
    expect is_allowed(user, state => state.reasons.put("maya", reasons)) == (user == "ada")
  }

  expect not is_allowed("ada", state => state.reasons.put("maya", Private("bo", Reasons {
    text: "Blind.",
  })))
}

fn set_adviser(edit state: State, take adviser: Text?) {
  state.people.put("maya", Person { name: "maya", adviser })
}

fn replace_ada(edit state: State, take adviser: Text?) {
  set_adviser(edit state, adviser)
  state.former_advisers.put(("maya", "ada"), Moment.epoch())
}

test "who has advised her is never forgotten" {
  expect is_allowed("registrar", state => replace_ada(edit state, none))
  expect not is_allowed("registrar", state => set_adviser(edit state, none))
  expect not is_allowed("registrar", state => set_adviser(edit state, "bo"))

  var before = sample()
  replace_ada(edit before, "bo")
  expect not is_allowed_in(before, "ada", state => state.former_advisers.remove(("maya", "ada")))
}

test "nobody is ever both her adviser and her instructor" {
  expect is_allowed("registrar", state => replace_ada(edit state, "bo"))
  expect not is_allowed("registrar", state => replace_ada(edit state, "ivan"))

  var before = sample()
  before.people.put("cy", Person { name: "cy", adviser: "ivan" })
  before.former_advisers.put(("di", "ivan"), Moment.epoch())
  student = each("cy", "di", "ed")
  expect is_allowed_in(before, "ivan", state => set_timer(edit state, student, none))
    == (student == "ed")
}

test "an exam isn't changed once it's entered" {
  expect not is_allowed("ivan", state => state.exams.remove("exam"))
  expect not is_allowed("ivan", state => state.papers.remove("exam"))
}

fn enroll_many(edit state: State, count: Int) {
  for i in 0..count {
    state.sittings.put(("exam", "{i}"), Sitting { starts_at: Moment.epoch() })
  }
}

test "an exam has at most 5,000 students" {
  expect is_allowed("ivan", state => enroll_many(edit state, 4_998))
  expect not is_allowed("ivan", state => enroll_many(edit state, 4_999))
}

fn set_timer(edit state: State, student: Str, take timer: Timer?) {
  key: SittingKey = ("exam", student)
  final_assistants = timer?.finished_at.map(_ => state.assistants_in(key))
  state.sittings.put(key, Sitting { starts_at: Moment.epoch(), timer, final_assistants })
}

fn begun(working: Duration = 1h) -> Timer { Timer(Moment.epoch(), Allowance { working, rest: 0s }) }

fn handed_in() -> Timer {
  var timer = begun()
  timer.hand_in(Moment.epoch())
  timer
}

test "nobody enrolls, moves or withdraws themselves" {
  user = each("ivan", "cy")
  expect is_allowed(user, state => set_timer(edit state, "cy", none)) == (user == "ivan")

  var before = sample()
  set_timer(edit before, "cy", none)
  moved = Sitting { starts_at: Moment.epoch() + 1h }
  expect is_allowed_in(before, user, state => state.sittings.put(("exam", "cy"), moved))
    == (user == "ivan")
  expect is_allowed_in(before, user, state => {
    state.sittings.remove(("exam", "cy"))
    state.withdrawals.insert(("cy", "exam"), Moment.epoch())
  }) == (user == "ivan")
}

test "her adviser moves her only within the leeway" {
  var before = sample()
  set_timer(edit before, "maya", none)
  has_leeway = each(false, true)
  leeway = Leeway { from: Moment.epoch() + 1h, until: Moment.epoch() + 2h }
  if has_leeway { before.leeways.insert("exam", leeway) }

  (user, offset) = (each("ada", "rita", "ivan", "registrar"), each(1h - 1us, 1h, 2h, 2h + 1us))
  moved = Sitting { starts_at: Moment.epoch() + offset }
  expect is_allowed_in(before, user, state => state.sittings.put(("exam", "maya"), moved))
    == (user == "ivan"
      or user == "registrar"
      or (user == "ada" and has_leeway and 1h <= offset <= 2h))
}

fn set_stand_in(edit state: State, take stand_in: Text?) {
  _ = state.sittings.update(("exam", "maya"), sitting => { sitting.stand_in = stand_in })
}

test "only her adviser changes her stand-in, until she finishes" {
  (user, is_finished) = (each("ada", "maya", "ivan", "registrar"), each(false, true))
  var before = if is_finished { all_finished() } else { sample() }
  for stand_in in [some("sam"), some("rita"), none] {
    expect is_allowed_in(before, user, state => set_stand_in(edit state, stand_in))
      == (user == "ada" and not is_finished)
    set_stand_in(edit before, stand_in)
  }
}

test "a sitting finishes with its assistants, and then stays as it is" {
  key: SittingKey = ("exam", "maya")
  var before = sample()
  before.grants.put("maya", Grants { reader: "rita", preparer: "pat", preparation_seconds: 60 })
  hers = Assistants { reader: "rita", preparer: "pat", preparation_seconds: 60 }
  final_assistants = each(some(hers), some(Assistants { ..hers, reader: "sam" }), none)
  finished = Sitting { ..before.sitting(key), timer: handed_in(), final_assistants }
  expect is_allowed_in(before, "maya", state => state.sittings.put(key, finished))
    == (final_assistants == hers)

  set_timer(edit before, "maya", handed_in())
  expect is_allowed_in(before, "ada", state => state.sittings.put(key, finished))
    == (final_assistants == hers)
  moved = Sitting { ..before.sitting(key), starts_at: Moment.epoch() + 1h }
  expect not is_allowed_in(before, "ivan", state => state.sittings.put(key, moved))
}

test "only her adviser changes a sitting's memo" {
  user = each("ada", "maya", "ivan", "registrar")
  key: SittingKey = ("exam", "maya")
  var before = sample()
  for text in ["Dialysis.", "Taxi.", ""] {
    expect is_allowed_in(before, user, state => state.set_memo(key, text)) == (user == "ada")
    before.set_memo(key, text)
  }

  expect not is_allowed(user, state => state.memos.put(key, Private("bo", Memo { text: "Taxi." })))
}

test "no memo is kept without its sitting" {
  expect not is_allowed("ada", state => state.set_memo(("past", "maya"), "Dialysis."))

  var before = sample()
  set_timer(edit before, "maya", none)
  before.set_memo(("exam", "maya"), "Dialysis.")
  removes_memo = each(false, true)
  expect is_allowed_in(before, "ivan", state => {
    state.sittings.remove(("exam", "maya"))
    state.withdrawals.insert(("maya", "exam"), Moment.epoch())
    if removes_memo { state.remove_memo(("exam", "maya")) }
  }) == removes_memo
}

test "nobody else starts her clock or cuts her time short" {
  expect is_allowed("maya", state => set_timer(edit state, "maya", handed_in()))
  expect not is_allowed("ivan", state => set_timer(edit state, "maya", handed_in()))
  expect not is_allowed("ivan", state => set_timer(edit state, "maya", begun(60s)))
  expect not is_allowed("ivan", state => set_timer(edit state, "maya", none))
  expect not is_allowed("ivan", state => set_timer(edit state, "cy", begun()))
  expect not is_allowed("ben", state => set_timer(edit state, "ben", begun()))
}

test "her clock starts now, with all that she's granted" {
  var before = sample()
  set_timer(edit before, "maya", none)
  before.grants.put("maya", Grants {
    extra_time: grants.ExtraTime { written: 50 },
    rest_seconds: 600,
  })

  (began_at, working, rest) = (Moment.epoch() + each(0s, -1s), each(5_400s, 1h), each(600s, 0s))
  timer = Timer(began_at, Allowance { working, rest })
  expect is_allowed_in(before, "maya", state => set_timer(edit state, "maya", timer))
    == (began_at == Moment.epoch() and working == 5_400s and rest == 600s)
}

// A clock that began an hour ago, with a failure of this length just after it began.
fn with_failure(length: Duration?) -> Timer {
  began_at = Moment.epoch() - 1h
  var timer = Timer(began_at, Allowance { working: 2h, rest: 600s })
  timer.record_failure("rita", began_at, length.map(it => began_at + it), Moment.epoch())
  timer
}

fn may_change_timer(user_id: Str, earlier: Timer, later: Timer) -> Bool {
  var before = sample()
  set_timer(edit before, "maya", earlier)
  is_allowed_in(before, user_id, state => set_timer(edit state, "maya", later))
}

test "a failure can be added or ended, but not dropped, shortened or ended in the past" {
  user = each("maya", "ivan")
  (recorded, ongoing) = (with_failure(60s), with_failure(none))
  without = Timer(recorded.began_at, recorded.allowance)
  expect may_change_timer(user, without, recorded)
  expect may_change_timer(user, ongoing, with_failure(1h))
  expect not may_change_timer(user, recorded, without)
  expect not may_change_timer(user, recorded, with_failure(59s))
  expect not may_change_timer(user, ongoing, with_failure(1h - 1ms))
}

test "only she starts or ends a break, and nobody drops one" {
  working = with_failure(60s)
  var resting = copy working
  resting.take_break("maya", Moment.epoch() - 10s)
  var resumed = copy resting
  resumed.resume(Moment.epoch())
  for user in ["maya", "ivan"] {
    expect may_change_timer(user, working, resting) == (user == "maya")
    expect may_change_timer(user, resting, resumed) == (user == "maya")
    expect not may_change_timer(user, resumed, working)
  }
}

test "her break lasts for just the rest that she has left" {
  (working, now) = (with_failure(60s), Moment.epoch())
  var resting = copy working
  resting.take_break("maya", now - 60s)
  expect may_change_timer("maya", working, resting)

  // Dating a failure ahead leaves the break with an end that's too late.
  var stretched = copy resting
  stretched.record_failure("rita", now, now + 5s, now + 5s)
  expect not may_change_timer("maya", working, stretched)

  // Dating one after the break leaves it with an end that's too soon.
  resting.record_failure("rita", now - 60s, each(some(now), none), now + 1h)
  expect not may_change_timer("maya", working, resting)
}

// Enters a copy of the sample's exam under a new id, and enrolls Cy in it.
fn enroll_in_copy(edit state: State, exam_id: Str) {
  state.exams.insert(exam_id, state.exam("exam"))
  state.papers.insert(exam_id, Private(exam_id, Paper { sections: [] }))
  state.sightings.insert((exam_id, "ivan"), Moment.epoch())
  state.sittings.insert((exam_id, "cy"), Sitting { starts_at: Moment.epoch() })
}

test "an exam is entered by its instructor, with its paper and a record that they've seen it" {
  expect is_allowed("ivan", state => enroll_in_copy(edit state, "other"))
  expect not is_allowed("ivan", state => {
    enroll_in_copy(edit state, "other")
    state.sightings.remove(("other", "ivan"))
  })

  expect not is_allowed("ivan", state => {
    enroll_in_copy(edit state, "other")
    state.papers.remove("other")
  })

  expect not is_allowed("bo", state => {
    enroll_in_copy(edit state, "other")
    state.sightings.insert(("other", "bo"), Moment.epoch())
  })
}

test "two of her clocks never run at once" {
  var resting = with_failure(60s)
  resting.take_break("maya", Moment.epoch())
  out_of_time = Timer(Moment.epoch() - 1h, begun().allowance)
  for (other, can_run) in [
    (begun(), true),
    (resting, true),
    (with_failure(none), false),
    (out_of_time, false),
    (handed_in(), false),
  ] {
    var before = sample()
    before.exams.insert("other", before.exam("exam"))
    before.sittings.insert(("other", "maya"), Sitting { starts_at: Moment.epoch(), timer: other })

    // She begins, and then she resumes.
    steps: List<(Timer?, Timer)> = [(none, begun()), (with_failure(none), with_failure(1h))]
    for (earlier, later) in steps {
      set_timer(edit before, "maya", earlier)
      expect is_allowed_in(before, "maya", state => set_timer(edit state, "maya", later))
        == not can_run
    }
  }
}

test "a student has at most 200 unfinished sittings" {
  count = each(200, 201)
  expect is_allowed("ivan", state => for i in 0..count { enroll_in_copy(edit state, "{i}") })
    == (count == 200)
}

fn add_failures(edit timer: Timer, recorded_by: Str, count: Int) {
  for _ in 0..count {
    timer.record_failure(recorded_by, Moment.epoch(), none, Moment.epoch())
  }
}

// Counts over 100 are in sittings that were saved before one person's share was limited.
test "one person records at most 100 of a sitting's 200 failures, and any sitting can go on" {
  (by_rita, by_ada) = (each(0, 99, 100, 101, 199, 200), each(0, 1, 99, 100))
  if by_rita + by_ada > 200 { return }
  var saved = Timer(Moment.epoch(), Allowance { working: 1h, rest: 600s })
  add_failures(edit saved, "rita", by_rita)
  add_failures(edit saved, "ada", by_ada)
  for (user, count) in [("rita", by_rita), ("ada", by_ada), ("ivan", 0)] {
    var more = copy saved
    add_failures(edit more, user, 1)
    expect may_change_timer(user, saved, more) == (count < 100 and by_rita + by_ada < 200)
  }

  // Rita may be the instructor, and end the failures that she recorded.
  var going_on = copy saved
  if by_rita + by_ada > 0 { going_on.end_failure(Moment.epoch()) }
  expect may_change_timer("rita", saved, going_on)

  var finished = copy going_on
  finished.take_break("maya", Moment.epoch())
  finished.hand_in(Moment.epoch())
  expect may_change_timer("maya", going_on, finished)
}

// The sample, once Maya has handed in too.
fn all_finished() -> State {
  var state = sample()
  set_timer(edit state, "maya", handed_in())
  state
}

fn may_end(before: State, user_id: Str) -> Bool {
  is_allowed_in(before, user_id, state => state.endings.put("exam", Moment.epoch()))
}

test "only its instructor or the registrar ends an exam" {
  var before = all_finished()
  for id in ["ivan", "other"] {
    before.people.insert(id, Person { name: id, position: :instructor })
  }

  user = each("ivan", "registrar", "other", "maya", "ada", "tom")
  expect may_end(before, user) == (user == "ivan" or user == "registrar")
}

test "only its instructor or the registrar gives leeway" {
  var before = sample()
  for id in ["ivan", "other"] {
    before.people.insert(id, Person { name: id, position: :instructor })
  }

  user = each("ivan", "registrar", "other", "maya", "ada")
  leeway = Leeway { from: Moment.epoch(), until: Moment.epoch() }
  expect is_allowed_in(before, user, state => state.leeways.put("exam", leeway))
    == (user == "ivan" or user == "registrar")
}

test "nobody is left to sit an exam that has ended" {
  expect may_end(all_finished(), "registrar")
  expect not may_end(sample(), "registrar")

  var ended = all_finished()
  ended.endings.insert("exam", Moment.epoch() - 1h)
  expect not may_end(ended, "registrar")
  expect not is_allowed_in(ended, "registrar", state => state.endings.remove("exam"))
  expect not is_allowed("ivan", state => state.endings.remove("past"))
  expect is_allowed("ivan", state => enroll_in_copy(edit state, "other"))
  expect not is_allowed("ivan", state => enroll_in_copy(edit state, "past"))
}

test "nobody is enrolled in an exam that she or her tutor has seen" {
  expect not is_allowed("ivan", state => set_timer(edit state, "pat", none))

  tutor = each("pat", "tom")
  var before = sample()
  before.grants.put("cy", Grants { tutor })
  expect is_allowed_in(before, "ivan", state => set_timer(edit state, "cy", none))
    == (tutor == "tom")
}

test "nobody who has seen her exam becomes her tutor, though one who is may stay" {
  (tutor, is_finished, is_kept) = (each("pat", "tom"), each(false, true), each(false, true))
  var before = if is_finished { all_finished() } else { sample() }
  if is_kept { before.grants.put("maya", Grants { tutor }) }
  granted = Grants { tutor, rest_seconds: 300 }
  expect is_allowed_in(before, "ada", state => state.grants.put("maya", granted))
    == (tutor == "tom" or is_finished or is_kept)
}

// The sample, in which Tom tutors Maya and Ada also advises Cy.
fn with_tutor() -> State {
  var state = sample()
  state.people.put("cy", Person { name: "cy", adviser: "ada" })
  state.grants.put("maya", Grants { tutor: "tom" })
  state
}

test "no enrollment makes her tutor a candidate or a reader in her exam" {
  helper = each("tom", "rita")
  var before = with_tutor()
  expect is_allowed_in(before, "ivan", state => set_timer(edit state, helper, none))
    == (helper == "rita")

  before.grants.put("cy", Grants { reader: helper })
  expect is_allowed_in(before, "ivan", state => set_timer(edit state, "cy", none))
    == (helper == "rita")

  // Nor can she be enrolled once he has either role.
  var without_her = sample()
  without_her.grants.put("di", Grants { tutor: "tom" })
  if each(false, true) {
    set_timer(edit without_her, helper, none)
  } else {
    without_her.grants.put("maya", Grants { reader: helper })
  }

  expect is_allowed_in(without_her, "ivan", state => set_timer(edit state, "di", none))
    == (helper == "rita")
}

test "no grant makes her tutor a reader in her exam, or a candidate or a reader her tutor" {
  var before = with_tutor()
  before.grants.put("cy", Grants { reader: "rita" })
  set_timer(edit before, "cy", none)
  for (student, granted, is_fine) in [
    ("maya", Grants { tutor: "tom", reader: "tom" }, false),
    ("maya", Grants { tutor: "tom", reader: "sam" }, true),
    ("cy", Grants { reader: "tom" }, false),
    ("cy", Grants { reader: "sam" }, true),
    ("maya", Grants { tutor: "cy" }, false),
    ("maya", Grants { tutor: "rita" }, false),
    ("maya", Grants { tutor: "sam" }, true),
  ] {
    expect is_allowed_in(before, "ada", state => state.grants.put(student, granted)) == is_fine
  }
}

test "neither naming nor removing a stand-in makes her tutor a reader in her exam" {
  (student, helper) = (each("maya", "cy"), each("tom", "rita"))
  key: SittingKey = ("exam", student)
  var before = with_tutor()
  set_timer(edit before, "cy", none)
  usual = before.sitting(key)
  named = Sitting { ..usual, stand_in: helper }
  expect is_allowed_in(before, "ada", state => state.sittings.put(key, named)) == (helper == "rita")

  before.sittings.put(key, Sitting { ..usual, stand_in: "sam" })
  before.grants.put(student, Grants { ..before.grants_of(student), reader: helper })
  expect is_allowed_in(before, "ada", state => state.sittings.put(key, usual)) == (helper == "rita")
}

test "who has seen an exam is never forgotten" {
  expect not is_allowed("pat", state => state.sightings.remove(("exam", "pat")))
}

test "a withdrawal is never forgotten" {
  var before = sample()
  set_timer(edit before, "cy", none)
  before.withdrawals.insert(("di", "exam"), Moment.epoch())
  expect not is_allowed_in(before, "ivan", state => state.withdrawals.remove(("di", "exam")))
  expect not is_allowed_in(before, "ivan", state => state.sittings.remove(("exam", "cy")))
  expect is_allowed_in(before, "ivan", state => {
    state.sittings.remove(("exam", "cy"))
    state.withdrawals.insert(("cy", "exam"), Moment.epoch())
  })
}

test "a person helps at most 200 students" {
  count = each(200, 201)
  var before = sample()
  for i in 1..count { before.grants.put("{i}", Grants { reader: "rita" }) }
  var after = copy before, tx = saved_state.fake_tx("ada", Moment.epoch())
  after.grants.put("maya", Grants { reader: "rita" })
  saved_state.run_rules(before, after, edit tx)
  expect (tx.broken_rule is none) == (count == 200)
}

test "a stand-in's students count toward the 200, each once and until she has finished" {
  (count, is_finished) = (each(199, 200), each(false, true))
  var before = sample()
  for i in 0..100 { before.grants.put("{i}", Grants { reader: "sam" }) }
  timer = if is_finished { some(handed_in()) } else { none }
  for i in 50..count {
    sitting = Sitting { starts_at: Moment.epoch(), timer, stand_in: "sam" }
    for exam_id in ["one", "two"] { before.sittings.insert((exam_id, "{i}"), sitting) }
  }

  has_room = count == 199 or is_finished
  expect is_allowed_in(before, "ada", state => set_stand_in(edit state, "sam")) == has_room
  expect is_allowed_in(before, "ada", state => state.grants.put("maya", Grants { reader: "sam" }))
    == has_room
}

fn add_notes(edit state: State, student: Str, count: Int) {
  note = Private(student, Note { author: "tom", written_at: Moment.epoch(), text: "Revise." })
  for i in 0..count { state.notes.insert((student, "{i}"), note) }
}

test "nobody who has seen her exam writes in her notes" {
  expect not is_allowed("pat", state => add_notes(edit state, "maya", 1))
  expect is_allowed("pat", state => add_notes(edit state, "ben", 1))

  var before = sample()
  before.withdrawals.insert(("cy", "exam"), Moment.epoch())
  expect not is_allowed_in(before, "pat", state => add_notes(edit state, "cy", 1))
}

test "a note that doesn't say which exams it was written during goes by its time" {
  var state = sample(), timer = begun()
  timer.hand_in(Moment.epoch() + 60s)
  set_timer(edit state, "ben", timer)
  after = each(-1ms, 0s, 60s, 60s + 1ms)
  note = Note { author: "ben", written_at: Moment.epoch() + after, text: "Benzene?" }
  expect state.awaits_ending("ben", note) == (0s <= after <= 60s)

  // Maya has yet to finish.
  expect state.awaits_ending("maya", Note { ..note, author: "maya" }) == (0s <= after)

  state.endings.insert("exam", Moment.epoch() + 1h)
  expect not state.awaits_ending("ben", note)
}

test "only she shares her notes" {
  user = each("maya", "tom")
  expect is_allowed(user, state => state.shares.insert(("maya", "pat"), Moment.epoch()))
    == (user == "maya")
}

test "a student has at most 10,000 notes" {
  expect is_allowed("tom", state => add_notes(edit state, "maya", 10_000))
  expect not is_allowed("tom", state => add_notes(edit state, "maya", 10_001))
}
