// Who has seen which exam. The table of sightings is private to this module.
part of state

// When this person first saw any of the exam. Every rule about having seen one goes by this.
pub fn State.seen_at(self, exam_id: Str, id: Str) -> Moment? {
  // It's the earlier of their sighting, and their own beginning of it.
  spec sighted = @sightings.row((exam_id, id))
  spec began = @sittings.row((exam_id, id))?.timer?.began_at
  claim result == sighted or result == began
  claim if sighted is some(moment) { result is some(first) and first <= moment }
  claim if began is some(moment) { result is some(first) and first <= moment }

  sighted_at = @sightings.get((exam_id, id))
  began_at = @sittings.get((exam_id, id))?.timer?.began_at else return sighted_at
  min(sighted_at else began_at, began_at)
}

pub fn State.has_seen(self, exam_id: Str, id: Str) -> Bool { @seen_at(exam_id, id) is not none }

// Whether this person has seen an exam that she's enrolled in and hasn't finished. That stops them
// from becoming her tutor.
pub fn State.has_seen_enrolled_exam(self, id: Str, student_id: Str) -> Bool {
  claim result == any exam_id: Text {
    @sittings.row((exam_id, student_id)) is some(sitting)
      and not sitting.is_finished()
      and @has_seen(exam_id, id)
  }

  @unfinished_sittings(student_id).any(key => @has_seen(key.0, id))
}

// The same for anyone but her, and it also counts an exam that she was withdrawn from, until it has
// ended. That shuts them out of her notes.
pub fn State.has_seen_enrolled_or_withdrawn_exam(self, id: Str, student_id: Str) -> Bool {
  claim result
    == (id != student_id
      and any exam_id: Text { @has_seen(exam_id, id) and @may_yet_sit(exam_id, student_id) })

  id != student_id and @exams_ahead(student_id).any(exam_id => @has_seen(exam_id, id))
}

pub fn State.record_sighting(edit self, exam_id: Str, id: Str, now: Moment) {
  if not @sightings.has((exam_id, id)) { @sightings.insert((exam_id, id), now) }
}

// Nobody can tell who heard what, so being the reader of a sitting that's under way is a sighting.
pub fn State.record_reader(edit self, key: SittingKey, now: Moment) {
  timer = @sitting(key).timer else return
  if timer.finished_at is none and @reader_in(key) is some(reader) {
    @record_sighting(key.0, reader, now)
  }
}

// The same for each of her sittings.
pub fn State.record_readers(edit self, student_id: Str, now: Moment) {
  claim identical(self, State { ..old self, sightings: @sightings })
  claim @has_added_readers(old self, student_id)
  claim every key: SittingKey { key.1 != student_id or @counts_reader(key) }

  keys = @unfinished_sittings(student_id)
  for done, key in keys {
    invariant identical(self, State { ..old self, sightings: @sightings })
    invariant @has_added_readers(old self, student_id)
    invariant every i in 0..done { @counts_reader(keys[i]) }

    @record_reader(key, now)
  }
}

// ## Rules

fn guard_sightings(before: State, after: State, edit tx: Tx) {
  State { exams, sightings, .. } = after
  setter_has_seen = exams.all_changes(before.exams, (id, _, later) => {
    later?.instructor == tx.user_id and sightings.has((id, tx.user_id))
  })

  kept_setter = tx.keeps_rule("whoever enters an exam is recorded as seeing it", setter_has_seen)
  proved require kept_setter

  sightings_stay = sightings.all_old_rows(before.sightings, _ => false)
  kept_sightings = tx.keeps_rule("who has seen an exam is never forgotten", sightings_stay)
  proved require kept_sightings
}

// ## What the claims mean

// Nobody sits an exam or reads in one without having seen it, and nobody stops having seen it. A
// sitting that was begun in older data may lack its reader.
spec fn State.keeps_attendance(self, before: State) -> Bool {
  every key: SittingKey {
    (@sittings.row(key)?.timer is none or @has_seen(key.0, key.1))
      and (@has_seen(key.0, key.1) or not before.has_seen(key.0, key.1))
      and (@counts_reader(key) or not before.counts_reader(key))
  }
}

spec fn State.counts_reader(self, key: SittingKey) -> Bool {
  reader = @reader_in(key) else return true
  not @is_under_way(key) or @has_seen(key.0, reader)
}

// The only change to the sightings is that some who are reading for her have a new one.
spec fn State.has_added_readers(self, before: State, student_id: Str) -> Bool {
  every key: (Text, Text) {
    @sightings.row(key) == before.sightings.row(key)
      or (before.sightings.row(key) is none
        and @is_under_way((key.0, student_id))
        and @reader_in((key.0, student_id)) == key.1)
  }
}
