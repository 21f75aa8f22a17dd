// The stored data, and the rules that every change to it has to follow.
import json { Json }
import server/saved_state { Tx }
import server/store

// The account role of whoever runs the service for the school.
pub const registrar_role = 1

// Nobody is both an instructor and an adviser. Students and helpers need no position.
pub type Position = member | instructor | adviser
pub Position is Json

pub data Person { name: Text, position: Position = :member, adviser: Text? = none }

pub data PersonIndexes { name: store.Index<Text> }

pub PersonIndexes is store.Indexes<Text, Person> {
  fn add_keys(edit self, _id: Text, person: Person) { @name.add_unique(person.name) }
}

pub type State {
  // By account id. Requests and replies name people, and every row refers to them by this id.
  pub people: store.Table<Text, Person, store.InMemory, PersonIndexes> = store.Table(),
}

pub State is store.Tables

pub const database = saved_state.Database<State>.new()

pub State is saved_state.Stored {
  keeps_members = true

  fn rules(before: State, after: State, edit tx: Tx) {
    // A new table won't compile until it's listed here.
    State { people } = after

    nobody_removed = people.all_changes(before.people, (_, _, person) => person is not none)
    kept_nobody_removed = tx.keeps_rule("nobody is removed", nobody_removed)
    proved require kept_nobody_removed

    is_just_joining = people.all_changes(before.people, (_, earlier, later) => {
      earlier is none
        and later is some(person)
        and person.position is :member
        and person.adviser is none
    })

    kept_appointments = tx.keeps_rule(
      "only the registrar gives out positions and advisers",
      tx.role >= registrar_role or is_just_joining,
    )
    proved require kept_appointments
  }
}

pub fn State.person(self, id: Str) -> Person {
  @people.get(id) else panic("every account has a person, and nobody is removed")
}

pub fn State.name_of(self, id: Str) -> Text { @person(id).name }

pub fn State.id_of(self, name: Str) -> Text? { @people.find(it => it.name, name)?.0 }

pub fn State.holds(self, id: Str, position: Position) -> Bool {
  @people.get(id) is some(person) and person.position == position
}
