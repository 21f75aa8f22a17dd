// Her tutoring notes, and which of them wait for an exam to end.
part of state

// `author` is an account id. `during` has the exams that she was in the middle of, which
// `written_at` can't settle, since times can tie or run backward. Older notes don't have it.
pub data Note { author: Text, written_at: Moment, text: LongText, during: List<Text>? = none }

// Whether this note of hers was written during an exam that has yet to end.
pub fn State.awaits_ending(self, student_id: Str, note: Note) -> Bool {
  claim result == any exam_id: Text {
    @endings.row(exam_id) is none and @was_written_during((exam_id, student_id), note)
  }

  if note.during is some(exam_ids) { return exam_ids.any(exam_id => not @exam_has_ended(exam_id)) }

  // An older note goes by its time, and a tie counts as during.
  @sittings.all_with_key(it => it.student, student_id).keys().any(key => {
    not @exam_has_ended(key.0)
      and @sitting(key).timer is some(timer)
      and timer.began_at <= note.written_at <= (timer.finished_at else note.written_at)
  })
}

// ## Rules

fn guard_notes(before: State, after: State, edit tx: Tx) {
  State { notes, shares, .. } = after
  no_hints = notes.all_changes(
    before.notes,
    ((student, _), _, _) => not before.has_seen_enrolled_or_withdrawn_exam(tx.user_id, student),
  )
  kept_no_hints = tx.keeps_rule("nobody who has seen her exam writes in her notes", no_hints)
  proved require kept_no_hints

  only_she_shares = shares.all_changes(before.shares, ((student, _), _, _) => student == tx.user_id)
  kept_only_she_shares = tx.keeps_rule("only she shares her notes", only_she_shares)
  proved require kept_only_she_shares
}

// ## What the claims mean

spec fn State.was_written_during(self, key: SittingKey, note: Note) -> Bool {
  if note.during is some(exam_ids) { return exam_ids.has(key.0) }
  timer = @sittings.row(key)?.timer else return false
  if timer.finished_at is some(end) and end < note.written_at { return false }
  timer.began_at <= note.written_at
}

// Whoever is shut out of her notes by an exam stays out until she has finished it, or can never sit
// it.
spec fn State.keeps_notes_shut(self, before: State) -> Bool {
  every key: SittingKey {
    if before.may_yet_sit(key.0, key.1) and not @may_yet_sit(key.0, key.1) {
      if @sittings.row(key) is some(it) {
        it.is_finished()
      } else {
        @endings.row(key.0) is not none
      }
    }
  }
}

// A note stays as it was saved. A new one says who wrote it, when, and during which exams.
spec fn State.keeps_notes_true(self, before: State, author: Str, now: Moment) -> Bool {
  every key: (Text, Text) {
    if @notes.row(key) != before.notes.row(key) {
      before.notes.row(key) is none
        and @notes.row(key)?.read(private_rows.read_as(key.0)) is some(note)
        and note.author == author
        and note.written_at == now
        and note.during is some(exam_ids)
        and every exam_id: Text {
          exam_ids.has(exam_id) == before.is_under_way((exam_id, key.0))
        }
    }
  }
}
