// The stored data, and the rules that every change to it has to follow. Each part in state/ has one
// subject's rows, lookups and rules. Every part can reach the private tables, so no handler is one.
import json { Json }
import server/private_rows { Private }
import server/saved_state { Tx }
import server/store
import ./conflicts
import ./grants { Grants, PreparationSeconds }
import ./sections { Kind, Section }
import ./stops { StopKind }
import ./timer { Allowance, Timer }
import ./timing { Timing }

part state/people, state/grants, state/reasons, state/exams, state/sittings
part state/clocks, state/sightings, state/tutors, state/notes, state/quotas

pub type LongText = Text where 1 <= it.size <= 20_000

pub type State {
  // By account id. Requests and replies name people, and every row refers to them by this id.
  pub people: store.Table<Text, Person, store.InMemory, PersonIndexes> = store.Table(),

  // When each of her earlier advisers was last replaced, by student and adviser.
  pub former_advisers: store.Table<(Text, Text), Moment> = store.Table(),

  // By student. A `Private` row can only be read through access.stet.
  pub grants: store.Table<Text, Grants, store.InMemory, GrantsIndexes> = store.Table(),
  reasons: store.Table<Text, Private<Reasons>> = store.Table(),

  // By exam.
  pub exams: store.Table<Text, Exam, store.InMemory, ExamIndexes> = store.Table(),
  pub papers: store.Table<Text, Private<Paper>> = store.Table(),
  pub endings: store.Table<Text, Moment> = store.Table(),  // when it was ended
  pub leeways: store.Table<Text, Leeway> = store.Table(),

  // When each person first had any of an exam's questions or was a reader in it, by exam and
  // person. A candidate needs no row, so this is private, and other code asks `seen_at`.
  sightings: store.Table<(Text, Text), Moment> = store.Table(),

  pub sittings: store.Table<SittingKey, Sitting, store.InMemory, SittingIndexes> = store.Table(),
  memos: store.Table<SittingKey, Private<Memo>> = store.Table(),  // each owned by its student

  // When she was first withdrawn from an exam. It stays if she comes back.
  withdrawals: store.Table<WithdrawalKey, Moment> = store.Table(),

  // By student, and then by the note's id or by the person who may read her notes.
  pub notes: store.Table<(Text, Text), Private<Note>> = store.Table(),
  pub shares: store.Table<(Text, Text), Moment> = store.Table(),
}

// An exam used to end when a tutor first had its questions, which was saved as its release.
pub State is store.Tables { endings as "releases" }

pub const database = saved_state.Database<State>.new()

// The time for a read. It's in whole milliseconds, as a change's is.
pub fn read_time() -> Moment { Clock.now().round_down(1ms) }

pub State is saved_state.Stored {
  keeps_members = true

  fn rules(before: State, after: State, edit tx: Tx) {
    // A new table won't compile until it's listed here, so that nobody forgets to give it rules.
    State {
      people: _,
      former_advisers: _,
      grants: _,
      reasons: _,
      exams: _,
      papers: _,
      endings: _,
      leeways: _,
      sightings: _,
      sittings: _,
      memos: _,
      withdrawals: _,
      notes: _,
      shares: _,
    } = after

    // No route can break these, which is proved, and they're also checked on every change.
    guard_people(before, after, edit tx)
    guard_grants(before, after, edit tx)
    guard_memos(before, after, edit tx)
    guard_exams(before, after, edit tx)
    guard_sittings(before, after, edit tx)
    guard_clocks(before, after, edit tx)
    guard_sightings(before, after, edit tx)
    guard_tutors(before, after, edit tx)
    guard_notes(before, after, edit tx)

    // The rules above look only at what changed. These say what they add up to.
    if not tx.skips_proof {
      proved require if before.staff_are_apart() { after.staff_are_apart() }
      proved require if before.clocks_are_apart(tx.now) { after.clocks_are_apart(tx.now) }
      proved require if before.ended_exams_have_nobody_left() {
        after.ended_exams_have_nobody_left()
      }

      proved require if before.ended_exams_have_nobody_left() {
        after.informs_only_tutors_on_duty(before)
      }

      proved require after.keeps_attendance(before)
      proved require after.keeps_notes_shut(before)
      proved require after.keeps_notes_true(before, tx.user_id, tx.now)
    }

    // An honest request may break these, so they have a message and aren't proved.
    roles_are_apart = guard_roles(before, after, edit tx)
    guard_quotas(before, after, edit tx)

    // No change that passes the check on roles puts her tutor on duty, so by
    // `informs_only_tutors_on_duty`, none lets them see her exam.
    if not tx.skips_proof {
      proved require if roles_are_apart and before.tutors_are_off_duty() {
        after.tutors_are_off_duty()
      }

      proved require if roles_are_apart
          and before.tutors_are_off_duty()
          and before.ended_exams_have_nobody_left() {
        after.keeps_tutors_unaware(before)
      }
    }
  }
}

pub proof fn all_hold_at_first(now: Moment) {
  claim State {}.staff_are_apart() and State {}.clocks_are_apart(now)
  claim State {}.ended_exams_have_nobody_left() and State {}.tutors_are_off_duty()
}
