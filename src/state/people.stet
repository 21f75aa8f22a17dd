// People, their positions, and who advises whom.
part of state

// An account's role is the library's, and is apart from its position. A registrar runs the service
// for the school, and everyone else has the ordinary role.
pub const ordinary_role = 0
pub const registrar_role = 1

// Nobody is both an instructor and an adviser. Students and helpers need no position.
pub type Position = member | instructor | adviser
pub Position is Json

pub data Person { name: Text, position: Position = :member, adviser: Text? = none }

pub data PersonIndexes { name: store.Index<Text> }

pub PersonIndexes is store.Indexes<Text, Person> {
  fn add_keys(edit self, _id: Text, person: Person) { @name.add_unique(person.name) }
}

pub fn State.person(self, id: Str) -> Person {
  @people.get(id) else panic("every account has a person, and nobody is removed")
}

pub fn State.name_of(self, id: Str) -> Text { @person(id).name }

pub fn State.id_of(self, name: Str) -> Text? {
  claim match result {
    some(id) => @people.row(id)?.name == name
    none => every id: Text { @people.row(id)?.name != name }
  }

  @people.find(it => it.name, name)?.0
}

pub fn State.holds(self, id: Str, position: Position) -> Bool {
  @people.get(id) is some(person) and person.position == position
}

pub fn State.advises(self, id: Str, student_id: Str) -> Bool {
  // The rules and the routes both call this, so only this claim would notice a mistake in it.
  claim result == (@people.row(student_id)?.adviser == id and @people.row(id)?.position == :adviser)

  @people.get(student_id)?.adviser == id and @holds(id, :adviser)
}

// Whether this person is her adviser, or ever was.
pub fn State.has_advised(self, id: Str, student_id: Str) -> Bool {
  claim result
    == (@people.row(student_id)?.adviser == id
      or @former_advisers.row((student_id, id)) is not none)

  @people.get(student_id)?.adviser == id or @former_advisers.has((student_id, id))
}

// Whether this person entered an exam that she's enrolled in or has finished, whatever their
// position is now.
pub fn State.has_set_her_exam(self, id: Str, student_id: Str) -> Bool {
  claim result == any exam_id: Text {
    @sittings.row((exam_id, student_id)) is not none and @exams.row(exam_id)?.instructor == id
  }

  @exams
    .all_with_key(it => it.instructor, id)
    .keys()
    .any(exam_id => @sittings.has((exam_id, student_id)))
}

// ## Rules

fn guard_people(before: State, after: State, edit tx: Tx) {
  State { people, former_advisers, exams, sittings, .. } = after
  nobody_removed = people.all_changes(before.people, (_, _, person) => person is not none)
  kept_nobody_removed = tx.keeps_rule("nobody is removed", nobody_removed)
  proved require kept_nobody_removed

  is_just_joining = people.all_changes(before.people, (_, earlier, later) => {
    earlier is none
      and later is some(person)
      and person.position is :member
      and person.adviser is none
  })

  kept_appointments = tx.keeps_rule(
    "only the registrar gives out positions and advisers",
    tx.role >= registrar_role or is_just_joining,
  )
  proved require kept_appointments

  advisers_stay = people.all_changes(before.people, (student, earlier, _) => {
    after.has_advised(earlier?.adviser else return true, student)
  })
    and former_advisers.all_changes(
      before.former_advisers,
      ((student, adviser), _, later) => later is not none and before.has_advised(adviser, student),
    )
  kept_advisers = tx.keeps_rule("who has advised her is never forgotten", advisers_stay)
  proved require kept_advisers

  staff_are_apart = people.all_changes(before.people, (student, earlier, later) => {
    adviser = later?.adviser else return true
    earlier?.adviser == adviser or not after.has_set_her_exam(adviser, student)
  })
    and sittings.all_changes(before.sittings, ((exam, student), earlier, _) => {
      earlier is not none
        or (exams.get(exam) is some(row) and not after.has_advised(row.instructor, student))
    })

  kept_staff_apart =
    tx.keeps_rule("nobody is ever both her adviser and her instructor", staff_are_apart)
  proved require kept_staff_apart
}

// ## What the claims mean

// Nobody who has ever been her adviser, and so could read her reasons, set an exam that she's in.
spec fn State.staff_are_apart(self) -> Bool {
  every key: SittingKey {
    if @sittings.row(key) is not none {
      @exams.row(key.0) is some(exam)
        and @people.row(key.1)?.adviser != exam.instructor
        and @former_advisers.row((key.1, exam.instructor)) is none
    }
  }
}
