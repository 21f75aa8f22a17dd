// The stored data, and the rules that every change to it has to follow.
import json { Json }
import server/private_rows { Private }
import server/saved_state { Tx }
import server/store
import ./conflicts
import ./grants { Grants, PreparationSeconds }
import ./sections { Kind, Section }
import ./stops { StopKind }
import ./timer { Allowance, Timer }
import ./timing { Timing }

part state/people, state/grants, state/reasons, state/exams, state/quotas

pub type LongText = Text where 1 <= it.size <= 20_000

// The ids of an exam and of a student.
pub type SittingKey = (Text, Text)

// One student's entitlement to sit one exam. `stand_in` is the account id of whoever reads for her
// in it, in place of her usual reader. `final_helpers` are those that she had when she finished.
// It's only a record, which lets nobody in, and older sittings don't have it.
pub data Sitting {
  starts_at: StartTime,
  timer: Timer? = none,
  stand_in: Text? = none,
  final_helpers: Helpers? = none,
} where final_helpers is none or timer?.finished_at is not none

pub fn Sitting.is_finished(self) -> Bool { @timer is some(timer) and timer.finished_at is not none }

pub data SittingIndexes {
  student: store.Index<Text>,
  unfinished_student: store.Index<Text>,
  unfinished_exam: store.Index<Text>,
  exam_and_stand_in: store.Index<(Text, Text)>,
  unfinished_stand_in: store.Index<Text>,
  unfinished_without_stand_in: store.Index<Text>,  // by student
  student_and_finish: store.Index<(Text, Moment)>,
}

pub SittingIndexes is store.Indexes<SittingKey, Sitting> {
  fn add_keys(edit self, key: SittingKey, sitting: Sitting) {
    @student.add(key.1)
    if sitting.stand_in is some(reader) { @exam_and_stand_in.add((key.0, reader)) }
    if sitting.timer?.finished_at is some(finished_at) {
      @student_and_finish.add((key.1, finished_at))
    } else {
      @unfinished_student.add(key.1)
      @unfinished_exam.add(key.0)
      match sitting.stand_in {
        some(reader) => @unfinished_stand_in.add(reader)
        none => @unfinished_without_stand_in.add(key.1)
      }
    }
  }
}

// `author` is an account id. `during` has the exams that she was in the middle of, which
// `written_at` can't settle, since times can tie or run backward. Older notes don't have it.
pub data Note { author: Text, written_at: Moment, text: LongText, during: List<Text>? = none }

pub type State {
  // By account id. Requests and replies name people, and every row refers to them by this id.
  pub people: store.Table<Text, Person, store.InMemory, PersonIndexes> = store.Table(),

  // When each of her earlier advisers was last replaced, by student and adviser.
  pub former_advisers: store.Table<(Text, Text), Moment> = store.Table(),

  // By student. A `Private` row can only be read through access.stet.
  pub grants: store.Table<Text, Grants, store.InMemory, GrantsIndexes> = store.Table(),
  reasons: store.Table<Text, Private<Reasons>> = store.Table(),

  // By exam.
  pub exams: store.Table<Text, Exam, store.InMemory, ExamIndexes> = store.Table(),
  pub papers: store.Table<Text, Private<Paper>> = store.Table(),
  pub endings: store.Table<Text, Moment> = store.Table(),  // when it was ended
  pub leeways: store.Table<Text, Leeway> = store.Table(),

  // When each person first had any of an exam's questions or was a reader in it, by exam and
  // person. A candidate needs no row, so this is private, and other code asks `seen_at`.
  sightings: store.Table<(Text, Text), Moment> = store.Table(),

  pub sittings: store.Table<SittingKey, Sitting, store.InMemory, SittingIndexes> = store.Table(),
  memos: store.Table<SittingKey, Private<Memo>> = store.Table(),  // each owned by its student

  // When she was first withdrawn from an exam, by student and exam. It stays if she comes back.
  pub withdrawals: store.Table<(Text, Text), Moment> = store.Table(),

  // By student, and then by the note's id or by the person who may read her notes.
  pub notes: store.Table<(Text, Text), Private<Note>> = store.Table(),
  pub shares: store.Table<(Text, Text), Moment> = store.Table(),
}

// An exam used to end when a tutor first had its questions, which was saved as its release.
pub State is store.Tables { endings as "releases" }

pub const database = saved_state.Database<State>.new()

// The time for a read. It's in whole milliseconds, as a change's is.
pub fn read_time() -> Moment { Clock.now().round_down(1ms) }

pub State is saved_state.Stored {
  keeps_members = true

  fn rules(before: State, after: State, edit tx: Tx) {
    // A new table won't compile until it's listed here, so that nobody forgets to give it rules.
    State {
      people: _,
      former_advisers: _,
      grants: _,
      reasons: _,
      exams: _,
      papers: _,
      endings: _,
      leeways: _,
      sightings: _,
      sittings: _,
      memos: _,
      withdrawals: _,
      notes: _,
      shares: _,
    } = after

    // No route can break these, which is proved, and they're also checked on every change.
    guard_people(before, after, edit tx)
    guard_grants(before, after, edit tx)
    guard_memos(before, after, edit tx)
    guard_exams(before, after, edit tx)
    guard_sittings(before, after, edit tx)
    guard_clocks(before, after, edit tx)
    guard_sightings(before, after, edit tx)
    guard_tutors(before, after, edit tx)
    guard_notes(before, after, edit tx)

    // The rules above look only at what changed. These say what they add up to.
    if not tx.skips_proof {
      proved require if before.staff_are_apart() { after.staff_are_apart() }
      proved require if before.clocks_are_apart(tx.now) { after.clocks_are_apart(tx.now) }
      proved require if before.ended_exams_are_over() { after.ended_exams_are_over() }
      proved require if before.ended_exams_are_over() { after.keeps_tutors_unaware(before) }
      proved require after.keeps_attendance(before)
      proved require after.keeps_notes_shut(before)
      proved require after.keeps_notes_true(before, tx.user_id, tx.now)
    }

    // An honest request may break these, so they have a message and aren't proved.
    guard_roles(before, after, edit tx)
    guard_quotas(before, after, edit tx)
  }
}

// Enrolling, moving, withdrawing and finishing.
fn guard_sittings(before: State, after: State, edit tx: Tx) {
  State { exams, leeways, sittings, withdrawals, .. } = after
  set_by_another = sittings.all_changes(before.sittings, ((_, student), earlier, later) => {
    tx.user_id != student or earlier?.starts_at == later?.starts_at
  })

  kept_schedule = tx.keeps_rule("nobody enrolls, moves or withdraws themselves", set_by_another)
  proved require kept_schedule

  within_leeway = sittings.all_changes(before.sittings, ((exam, student), earlier, later) => {
    start = later?.starts_at else return true
    is_by_staff = tx.role >= registrar_role or exams.get(exam)?.instructor == tx.user_id
    if earlier is none or earlier?.starts_at == start or is_by_staff { return true }
    before.advises(tx.user_id, student)
      and leeways.get(exam) is some(leeway)
      and leeway.from <= start <= leeway.until
  })

  kept_booking = tx.keeps_rule("her adviser moves her only within the leeway", within_leeway)
  proved require kept_booking

  withdrawals_stay = withdrawals.all_old_rows(before.withdrawals, _ => false)
    and sittings.all_changes(
      before.sittings,
      ((exam, student), _, later) => later is not none or withdrawals.has((student, exam)),
    )
  kept_withdrawals = tx.keeps_rule("a withdrawal is never forgotten", withdrawals_stay)
  proved require kept_withdrawals

  record_is_final = sittings.all_changes(before.sittings, (key, earlier, later) => {
    if earlier is some(sitting) and sitting.is_finished() { return later == earlier }
    changed = later else return true
    not changed.is_finished() or changed.final_helpers == before.helpers_in(key)
  })

  kept_record =
    tx.keeps_rule("a sitting finishes with its helpers, and then stays as it is", record_is_final)
  proved require kept_record
}

// Her working time, her breaks and her failures.
fn guard_clocks(before: State, after: State, edit tx: Tx) {
  State { sittings, .. } = after
  starts_in_full = sittings.all_changes(before.sittings, (key, earlier, later) => {
    timer = later?.timer else return true
    earlier?.timer is not none or timer == Timer(tx.now, before.granted_allowance(key))
  })

  kept_start = tx.keeps_rule("her clock starts now, with all that she's granted", starts_in_full)
  proved require kept_start

  time_is_kept = sittings.all_changes(before.sittings, ((_, student), earlier, later) => {
    keeps_her_time(earlier?.timer, later?.timer, tx.user_id == student, tx.now)
  })

  kept_time = tx.keeps_rule("nobody else starts her clock or cuts her time short", time_is_kept)
  proved require kept_time

  stops_stay = sittings.all_changes(before.sittings, ((_, student), earlier, later) => {
    begun = earlier?.timer else return true
    later?.timer is some(changed) and changed.keeps_stops_of(begun, tx.user_id == student, tx.now)
  })

  kept_stops = tx.keeps_rule("her breaks and failures stay as they were recorded", stops_stay)
  proved require kept_stops

  breaks_fit = sittings.all_changes(before.sittings, (_, earlier, later) => {
    timer = later?.timer else return true
    earlier?.timer == timer or timer.break_fits_rest(tx.now)
  })

  kept_breaks = tx.keeps_rule("her break lasts for just the rest that she has left", breaks_fit)
  proved require kept_breaks

  one_at_a_time = sittings.all_changes(before.sittings, (key, earlier, later) => {
    timer = later?.timer else return true
    if earlier?.timer is some(begun) and begun.can_run(tx.now) { return true }
    not timer.can_run(tx.now) or not after.has_other_clock(key, tx.now)
  })

  kept_one_clock = tx.keeps_rule("two of her clocks never run at once", one_at_a_time)
  proved require kept_one_clock
}

// Whether a change may take a sitting's timer from `earlier` to `later`.
fn keeps_her_time(earlier: Timer?, later: Timer?, is_by_her: Bool, now: Moment) -> Bool {
  begun = earlier else return later is none or is_by_her
  changed = later else return false
  if begun.finished_at is not none { return changed == begun }
  changed.began_at == begun.began_at
    and changed.allowance == begun.allowance
    and (is_by_her or changed.finished_at is none or begun.time_left(now) == 0s)
}

// The record of who has seen an exam.
fn guard_sightings(before: State, after: State, edit tx: Tx) {
  State { exams, sightings, .. } = after
  setter_has_seen = exams.all_changes(before.exams, (id, _, later) => {
    later?.instructor == tx.user_id and sightings.has((id, tx.user_id))
  })

  kept_setter = tx.keeps_rule("whoever enters an exam is recorded as seeing it", setter_has_seen)
  proved require kept_setter

  sightings_stay = sightings.all_old_rows(before.sightings, _ => false)
  kept_sightings = tx.keeps_rule("who has seen an exam is never forgotten", sightings_stay)
  proved require kept_sightings
}

// Her tutor hasn't seen an exam that she has yet to sit.
fn guard_tutors(before: State, after: State, edit tx: Tx) {
  State { grants, sittings, .. } = after
  enrolled_unseen = sittings.all_changes(before.sittings, (key, earlier, _) => {
    earlier is not none or not (after.has_seen(key.0, key.1) or after.tutor_has_seen(key))
  })

  kept_unseen =
    tx.keeps_rule("nobody is enrolled in an exam that she or her tutor has seen", enrolled_unseen)
  proved require kept_unseen

  tutor_is_unaware = grants.all_changes(before.grants, (student, earlier, later) => {
    tutor = later?.tutor else return true
    earlier?.tutor == tutor or not before.has_seen_unfinished_sitting(tutor, student)
  })

  kept_tutor = tx.keeps_rule("nobody who has seen her exam becomes her tutor", tutor_is_unaware)
  proved require kept_tutor
}

// Who writes and shares her notes.
fn guard_notes(before: State, after: State, edit tx: Tx) {
  State { notes, shares, .. } = after
  no_hints = notes.all_changes(
    before.notes,
    ((student, _), _, _) => not before.has_seen_her_exam(tx.user_id, student),
  )
  kept_no_hints = tx.keeps_rule("nobody who has seen her exam writes in her notes", no_hints)
  proved require kept_no_hints

  only_she_shares = shares.all_changes(before.shares, ((student, _), _, _) => student == tx.user_id)
  kept_only_she_shares = tx.keeps_rule("only she shares her notes", only_she_shares)
  proved require kept_only_she_shares
}

// No change of any kind leaves her to sit an exam that her tutor has seen, unless she already was,
// or her tutor sits it or reads in it. `guard_roles` refuses whatever would give them such a role.
spec fn State.keeps_tutors_unaware(self, before: State) -> Bool {
  every key: SittingKey {
    if before.exams.row(key.0) is not none and @has_informed_tutor(key) {
      before.has_informed_tutor(key) or any other: SittingKey { @has_tutor_on_duty(key, other) }
    }
  }
}

// Whether her tutor is the candidate or the reader in `other`, a sitting of the same exam, while
// neither sitting is finished.
pub spec fn State.has_tutor_on_duty(self, key: SittingKey, other: SittingKey) -> Bool {
  key.0 == other.0
    and @is_unfinished(key)
    and @is_unfinished(other)
    and @grants.row(key.1)?.tutor is some(tutor)
    and (other.1 == tutor or @reader_in(other) == tutor)
}

spec fn State.has_informed_tutor(self, key: SittingKey) -> Bool {
  @sittings.row(key) is some(sitting)
    and not sitting.is_finished()
    and @grants.row(key.1)?.tutor is some(tutor)
    and @has_seen(key.0, tutor)
}

// Nobody sits an exam or reads in one without having seen it, and nobody stops having seen it. A
// sitting that was begun in older data may lack its reader.
spec fn State.keeps_attendance(self, before: State) -> Bool {
  every key: SittingKey {
    (@sittings.row(key)?.timer is none or @has_seen(key.0, key.1))
      and (@has_seen(key.0, key.1) or not before.has_seen(key.0, key.1))
      and (@counts_reader(key) or not before.counts_reader(key))
  }
}

spec fn State.counts_reader(self, key: SittingKey) -> Bool {
  reader = @reader_in(key) else return true
  not @is_under_way(key) or @has_seen(key.0, reader)
}

// Whoever is shut out of her notes by an exam stays out until she has finished it, or can never sit
// it.
spec fn State.keeps_notes_shut(self, before: State) -> Bool {
  every key: SittingKey {
    if before.may_yet_sit(key.0, key.1) and not @may_yet_sit(key.0, key.1) {
      if @sittings.row(key) is some(it) {
        it.is_finished()
      } else {
        @endings.row(key.0) is not none
      }
    }
  }
}

// A note stays as it was saved. A new one says who wrote it, when, and during which exams.
spec fn State.keeps_notes_true(self, before: State, author: Str, now: Moment) -> Bool {
  every key: (Text, Text) {
    if @notes.row(key) != before.notes.row(key) {
      before.notes.row(key) is none
        and @notes.row(key)?.read(private_rows.read_as(key.0)) is some(note)
        and note.author == author
        and note.written_at == now
        and note.during is some(exam_ids)
        and every exam_id: Text {
          exam_ids.has(exam_id) == before.is_under_way((exam_id, key.0))
        }
    }
  }
}

// No student has two clocks that can run.
spec fn State.clocks_are_apart(self, now: Moment) -> Bool {
  every key: SittingKey {
    every other: SittingKey {
      if key != other and key.1 == other.1 { not (@is_live(key, now) and @is_live(other, now)) }
    }
  }
}

pub spec fn State.is_live(self, key: SittingKey, now: Moment) -> Bool {
  @sittings.row(key)?.timer is some(timer) and timer.is_live(now)
}

pub proof fn all_hold_at_first(now: Moment) {
  claim State {}.staff_are_apart() and State {}.clocks_are_apart(now)
  claim State {}.ended_exams_are_over()
}

// Between one change and the next, no tick is charged to two of her exams.
pub proof fn clocks_stay_apart(state: State, now: Moment, later: Moment) {
  require now <= later, state.clocks_are_apart(now)
  claim state.clocks_are_apart(later)
  claim every key: SittingKey {
    every other: SittingKey {
      if key != other
          and key.1 == other.1
          and state.sittings.row(key)?.timer is some(first)
          and state.sittings.row(other)?.timer is some(second) {
        not (first.is_charging(later) and second.is_charging(later))
      }
    }
  }
}

fn guard_roles(before: State, after: State, edit tx: Tx) {
  State { grants, sittings, .. } = after
  roles_are_apart = sittings.all_changes(before.sittings, (key, earlier, later) => {
    changed = later else return true
    has_same_people = earlier is some(sitting) and sitting.stand_in == changed.stand_in
    has_same_people or not conflicts.exist_in(after, key)
  })
    and grants.all_changes(before.grants, (student, _, _) => {
      sittings
        .all_with_key(it => it.student, student)
        .keys()
        .all(key => not conflicts.exist_in(after, key))
    })

  tx.guard_rule(
    "nobody has conflicting roles in an exam",
    roles_are_apart,
    message: "Until an exam is over, a person can do only one of these: sit it, tutor a candidate, or see it as its instructor, a reader or a preparer.",
  )
}

pub fn State.sitting(self, key: SittingKey) -> Sitting {
  @sittings.get(key) else panic("the key was found in this state")
}

pub fn State.unfinished_sittings(self, student_id: Str) -> List<SittingKey> {
  claim every key: SittingKey {
    result.has(key)
      == (key.1 == student_id and @sittings.row(key) is some(sitting) and not sitting.is_finished())
  }

  @sittings.all_with_key(it => it.unfinished_student, student_id).keys()
}

pub fn State.sittings_finished_since(self, student_id: Str, moment: Moment) -> List<SittingKey> {
  claim every key: SittingKey {
    result.has(key)
      == (key.1 == student_id
        and @sittings.row(key)?.timer?.finished_at is some(end)
        and moment <= end)
  }

  hers = @sittings.all_by(it => it.student_and_finish).under(student_id)
  found = hers.from((student_id, moment)).keys()
  prove every key: SittingKey {
    if key.1 == student_id
        and @sittings.row(key)?.timer?.finished_at is some(end)
        and moment <= end {
      found.has(key)
    }
  }

  found
}

pub spec fn State.is_unfinished(self, key: SittingKey) -> Bool {
  @sittings.row(key) is some(sitting) and not sitting.is_finished()
}

// She has begun, and hasn't finished, whether or not her clock is running.
spec fn State.is_under_way(self, key: SittingKey) -> Bool {
  @sittings.row(key)?.timer is some(timer) and timer.finished_at is none
}

pub fn State.exams_under_way(self, student_id: Str) -> List<Text> {
  claim every exam_id: Text { result.has(exam_id) == @is_under_way((exam_id, student_id)) }

  unfinished = @unfinished_sittings(student_id).map(key => key.0)
  unfinished.filter(exam_id => @sittings.get((exam_id, student_id))?.timer is not none)
}

// Whether this note of hers was written during an exam that has yet to end.
pub fn State.awaits_ending(self, student_id: Str, note: Note) -> Bool {
  claim result == any exam_id: Text {
    @endings.row(exam_id) is none and @was_written_during((exam_id, student_id), note)
  }

  if note.during is some(exam_ids) { return exam_ids.any(exam_id => not @endings.has(exam_id)) }

  // An older note goes by its time, and a tie counts as during.
  @sittings.all_with_key(it => it.student, student_id).keys().any(key => {
    not @endings.has(key.0)
      and @sitting(key).timer is some(timer)
      and timer.began_at <= note.written_at <= (timer.finished_at else note.written_at)
  })
}

spec fn State.was_written_during(self, key: SittingKey, note: Note) -> Bool {
  if note.during is some(exam_ids) { return exam_ids.has(key.0) }
  timer = @sittings.row(key)?.timer else return false
  if timer.finished_at is some(end) and end < note.written_at { return false }
  timer.began_at <= note.written_at
}

// Whether she's working on another exam, or on a break from one.
pub fn State.has_other_clock(self, key: SittingKey, now: Moment) -> Bool {
  claim result
    == any other: SittingKey { other != key and other.1 == key.1 and @is_live(other, now) }

  @unfinished_sittings(key.1)
    .any(other => other != key and @sitting(other).timer is some(timer) and timer.can_run(now))
}

// When this person first saw any of the exam. Every rule about having seen one goes by this.
pub fn State.seen_at(self, exam_id: Str, id: Str) -> Moment? {
  // It's the earlier of their sighting, and their own beginning of it.
  spec sighted = @sightings.row((exam_id, id))
  spec began = @sittings.row((exam_id, id))?.timer?.began_at
  claim result == sighted or result == began
  claim if sighted is some(moment) { result is some(first) and first <= moment }
  claim if began is some(moment) { result is some(first) and first <= moment }

  sighted_at = @sightings.get((exam_id, id))
  began_at = @sittings.get((exam_id, id))?.timer?.began_at else return sighted_at
  min(sighted_at else began_at, began_at)
}

pub fn State.has_seen(self, exam_id: Str, id: Str) -> Bool { @seen_at(exam_id, id) is not none }

pub fn State.record_sighting(edit self, exam_id: Str, id: Str, now: Moment) {
  if not @sightings.has((exam_id, id)) { @sightings.insert((exam_id, id), now) }
}

// Nobody can tell who heard what, so being the reader of a sitting that's under way is a sighting.
pub fn State.record_reader(edit self, key: SittingKey, now: Moment) {
  timer = @sitting(key).timer else return
  if timer.finished_at is none and @reader_in(key) is some(reader) {
    @record_sighting(key.0, reader, now)
  }
}

// The same for each of her sittings.
pub fn State.record_readers(edit self, student_id: Str, now: Moment) {
  claim identical(self, State { ..old self, sightings: @sightings })
  claim @has_added_readers(old self, student_id)
  claim every key: SittingKey { key.1 != student_id or @counts_reader(key) }

  keys = @unfinished_sittings(student_id)
  for done, key in keys {
    invariant identical(self, State { ..old self, sightings: @sightings })
    invariant @has_added_readers(old self, student_id)
    invariant every i in 0..done { @counts_reader(keys[i]) }

    @record_reader(key, now)
  }
}

// The only change to the sightings is that some who are reading for her have a new one.
spec fn State.has_added_readers(self, before: State, student_id: Str) -> Bool {
  every key: (Text, Text) {
    @sightings.row(key) == before.sightings.row(key)
      or (before.sightings.row(key) is none
        and @is_under_way((key.0, student_id))
        and @reader_in((key.0, student_id)) == key.1)
  }
}

// Whether her tutor has seen this exam, in whatever role.
pub fn State.tutor_has_seen(self, key: SittingKey) -> Bool {
  claim result == (@grants.row(key.1)?.tutor is some(tutor) and @has_seen(key.0, tutor))

  @grants_of(key.1).tutor is some(tutor) and @has_seen(key.0, tutor)
}

// Whether this person has seen an exam that she's enrolled in and hasn't finished.
pub fn State.has_seen_unfinished_sitting(self, id: Str, student_id: Str) -> Bool {
  claim result == any exam_id: Text {
    @sittings.row((exam_id, student_id)) is some(sitting)
      and not sitting.is_finished()
      and @has_seen(exam_id, id)
  }

  @unfinished_sittings(student_id).any(key => @has_seen(key.0, id))
}

// Whether she has yet to finish this exam. One that she was withdrawn from counts until it has
// ended, since she can be enrolled again until then.
pub spec fn State.may_yet_sit(self, exam_id: Str, student_id: Str) -> Bool {
  if @sittings.row((exam_id, student_id)) is some(sitting) { return not sitting.is_finished() }
  @withdrawals.row((student_id, exam_id)) is not none and @endings.row(exam_id) is none
}

// The exams that she has yet to finish.
pub fn State.exams_ahead(self, student_id: Str) -> List<Text> {
  claim every exam_id: Text { result.has(exam_id) == @may_yet_sit(exam_id, student_id) }

  @unfinished_sittings(student_id).map(key => key.0) + @exams_withdrawn_from(student_id)
    .filter(id => not @sittings.has((id, student_id)) and not @endings.has(id))
}

fn State.exams_withdrawn_from(self, student_id: Str) -> List<Text> {
  claim every exam_id: Text {
    result.has(exam_id) == (@withdrawals.row((student_id, exam_id)) is not none)
  }

  @withdrawals.all().under(student_id).keys().map(key => key.1)
}

// Whether someone other than her has seen an exam that she has yet to finish.
pub fn State.has_seen_her_exam(self, id: Str, student_id: Str) -> Bool {
  claim result
    == (id != student_id
      and any exam_id: Text { @has_seen(exam_id, id) and @may_yet_sit(exam_id, student_id) })

  id != student_id and @exams_ahead(student_id).any(exam_id => @has_seen(exam_id, id))
}

pub fn State.timing(self, key: SittingKey) -> Timing {
  claim @sittings.row(key) is some(sitting)
    and result.starts_at == sitting.starts_at
    and result.timer == sitting.timer
    and result.allowance == (sitting.timer?.allowance else @granted_allowance(key))

  Sitting { starts_at, timer, .. } = @sitting(key)
  Timing { starts_at, allowance: timer?.allowance else @granted_allowance(key), timer }
}

fn State.granted_allowance(self, key: SittingKey) -> Allowance {
  // An exam is entered with at most 100 sections. Past a million, a Duration couldn't hold the sum.
  claim if @exams.row(key.0) is some(exam) and exam.sections.size <= 1_000_000 {
    @is_granted(key, result)
  }

  granted = @grants_of(key.1)
  Allowance {
    working: grants.working_seconds(@exam(key.0).sections, granted.extra_time) * 1s,
    rest: granted.rest_seconds * 1s,
  }
}

// Whether this is just the time that her grants give her for this exam.
pub spec fn State.is_granted(self, key: SittingKey, allowance: Allowance) -> Bool {
  granted = @grants.row(key.1) else Grants {}
  @exams.row(key.0) is some(exam)
    and allowance.working.micros()
      == grants.seconds_owed(exam.sections, granted.extra_time) * 1_000_000
    and allowance.rest.micros() == granted.rest_seconds * 1_000_000
}
