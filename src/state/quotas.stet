// The limits on how much is stored. An honest request may go over one, so each has a message.
part of state

fn guard_quotas(before: State, after: State, edit tx: Tx) {
  State { grants, sittings, notes, .. } = after
  roster_fits =
    sittings.all_changes(before.sittings, ((exam, _), _, _) => sittings.count_under(exam) <= 5_000)
  tx.guard_rule(
    "the quota of students",
    roster_fits,
    message: "An exam has at most 5,000 students.",
  )

  calendar_fits = sittings.all_changes(before.sittings, ((_, student), _, _) => {
    sittings.count_by(it => it.unfinished_student, student) <= 200
  })

  tx.guard_rule(
    "the quota of sittings",
    calendar_fits,
    message: "A student has at most 200 unfinished sittings.",
  )

  helpers_fit = grants.all_changes(before.grants, (_, _, later) => {
    granted = later else return true
    granted.helpers().all(helper => after.students_helped_by(helper).size <= 200)
  })
    and sittings.all_changes(before.sittings, (_, earlier, later) => {
      stand_in = later?.stand_in else return true
      earlier?.stand_in == stand_in or after.students_helped_by(stand_in).size <= 200
    })

  tx.guard_rule(
    "the quota of students helped",
    helpers_fit,
    message: "A person helps at most 200 students.",
  )

  notes_fit =
    notes.all_changes(before.notes, ((student, _), _, _) => notes.count_under(student) <= 10_000)
  tx.guard_rule("the quota of notes", notes_fit, message: "A student has at most 10,000 notes.")

  // Each kind has its own quota, so that her breaks can't crowd out a failure.
  stops_fit = sittings.all_changes(before.sittings, (_, _, later) => {
    timer = later?.timer else return true
    StopKind.all.all(kind => timer.stops.count(stop => stop.kind == kind) <= 200)
  })

  tx.guard_rule(
    "the quota of stops",
    stops_fit,
    message: "A sitting has at most 200 breaks and 200 failures.",
  )

  // A saved sitting may have more from one person, so this only refuses another.
  share_fits = sittings.all_changes(before.sittings, (_, earlier, later) => {
    failures_by(later?.timer, tx.user_id) <= max(failures_by(earlier?.timer, tx.user_id), 100)
  })

  tx.guard_rule(
    "the quota of one person's failures",
    share_fits,
    message: "One person records at most 100 of a sitting's failures.",
  )
}

fn failures_by(timer: Timer?, id: Str) -> Int {
  begun = timer else return 0
  begun.stops.count(stop => stop.kind is :failure and stop.recorded_by == id)
}
