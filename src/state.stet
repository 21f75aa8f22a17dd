// The stored data, and the rules that every change to it has to follow.
import server/saved_state { Tx }
import server/store

pub data Person { name: Text }

pub data PersonIndexes { name: store.Index<Text> }

pub PersonIndexes is store.Indexes<Text, Person> {
  fn add_keys(edit self, _id: Text, person: Person) { @name.add_unique(person.name) }
}

pub type State {
  // By account id. Requests and replies name people, and every row refers to them by this id.
  pub people: store.Table<Text, Person, store.InMemory, PersonIndexes> = store.Table(),
}

pub State is store.Tables

pub const database = saved_state.Database<State>.new()

pub State is saved_state.Stored {
  keeps_members = true

  fn rules(before: State, after: State, edit tx: Tx) {
    // A new table won't compile until it's listed here.
    State { people } = after

    nobody_removed = people.all_changes(before.people, (_, _, person) => person is not none)
    kept_nobody_removed = tx.keeps_rule("nobody is removed", nobody_removed)
    proved require kept_nobody_removed
  }
}

pub fn State.person(self, id: Str) -> Person {
  @people.get(id) else panic("every account has a person, and nobody is removed")
}
