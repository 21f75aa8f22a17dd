import tasks
import server/scenarios { Reply, TestClient, start }
import ./campus {
  appoint, begin_and_hand_in, enroll, log_in, open_campus, outcome, sign_up, with_server,
}
import ./sample_exams { enter_exam }

with scenarios

test "only the registrar appoints staff" {
  with_server(() => {
    (registrar, ada) = (log_in("registrar"), sign_up("ada"))
    expect ada.put("/people/ada/position", `{"position":"adviser"}`).status() == 403
    expect ada.get("/me").text_at("position") == "member"
    expect registrar.put("/people/nobody/position", `{"position":"adviser"}`).status() == 404
    expect registrar.put("/people/ada/position", `{"position":"adviser"}`).status() == 204
    expect ada.get("/me").text_at("position") == "adviser"
  })
}

test "the registrar gives a student an adviser, who isn't herself" {
  with_server(() => {
    (registrar, maya, ada) = (log_in("registrar"), sign_up("maya"), appoint("ada", "adviser"))
    expect ada.put("/students/maya/adviser", `{"adviser":"ada"}`).status() == 403
    expect registrar.put("/students/ada/adviser", `{"adviser":"ada"}`).status() == 409
    expect registrar.put("/students/ada/adviser", `{"adviser":"maya"}`).status() == 409
    expect registrar.put("/students/maya/adviser", `{"adviser":"nobody"}`).status() == 400
    expect registrar.put("/students/maya/adviser", `{"adviser":"ada"}`).status() == 204
    expect maya.get("/me").text_at("adviser") == "ada"
  })
}

test "her adviser has no access while they're just a member, and has it all back afterward" {
  with_server(() => {
    (people, registrar) = (open_campus(), log_in("registrar"))
    hers = enroll(people.ivan, enter_exam(people.ivan, "10:00:00"), "maya")
    reasons = "/students/maya/reasons"
    expect [people.maya, people.ada].all(client => client.get(reasons).status() == 404)
    expect people.ada.put(reasons, `{"text":"Blind."}`).status() == 204

    paths = ["/students/maya/grants", reasons, hers, "/collisions"]
    expect give(registrar, "ada", :member).status() == 204
    expect paths.map(path => people.ada.get(path).status()) == [404, 404, 404, 403]
    expect people.maya.get("/me").text_at("adviser") == "ada"
    expect people.maya.get("/students/maya/notes").status() == 200

    expect give(registrar, "ada", :adviser).status() == 204
    expect paths.all(path => people.ada.get(path).status() == 200)
  })
}

const to_adviser = `{"position":"adviser"}`

test "whoever set an exam of hers can't become her adviser, before she sits it or after" {
  with_server(() => {
    (people, registrar) = (open_campus(), log_in("registrar"))
    expect people.ada.put("/students/maya/reasons", `{"text":"Blind."}`).status() == 204
    hers = enroll(people.ivan, enter_exam(people.ivan, "09:00:00"), "maya")
    if each(false, true) { begin_and_hand_in(people.maya, hers) }
    expect registrar.put("/people/ivan/position", to_adviser).status() == 204
    expect outcome(registrar.put("/students/maya/adviser", `{"adviser":"ivan"}`))
      == "409 set_her_exam"
    expect people.ivan.get("/students/maya/reasons").status() == 404
    expect registrar.put("/students/ben/adviser", `{"adviser":"ivan"}`).status() == 204
  })
}

test "she can't be enrolled in the exam of someone who is her adviser, or ever was" {
  with_server(() => {
    (people, registrar) = (open_campus(), log_in("registrar"))
    exam = enter_exam(people.ivan, "09:00:00")
    expect people.ivan.delete(enroll(people.ivan, exam, "maya")).status() == 204
    expect registrar.put("/people/ivan/position", to_adviser).status() == 204
    expect registrar.put("/students/maya/adviser", `{"adviser":"ivan"}`).status() == 204
    expect outcome(registrar.put("{exam}/sittings/maya", `{}`)) == "409 was_her_adviser"

    expect registrar.put("/students/maya/adviser", `{"adviser":"ada"}`).status() == 204
    expect registrar.put("/people/ivan/position", `{"position":"instructor"}`).status() == 204
    later = enter_exam(people.ivan, "15:00:00")
    expect outcome(people.ivan.put("{later}/sittings/maya", `{}`)) == "409 was_her_adviser"
    _ = enroll(people.ivan, later, "ben")
  })
}

test "when her enrollment races its instructor's appointment as her adviser, one succeeds" {
  with_server(() => {
    (people, registrar) = (open_campus(), log_in("registrar"))
    exam = enter_exam(people.ivan, "09:00:00")
    expect registrar.put("/people/ivan/position", to_adviser).status() == 204
    calls = [
      registrar.new_request("PUT", "/students/maya/adviser", `{"adviser":"ivan"}`),
      registrar.new_request("PUT", "{exam}/sittings/maya", `{}`),
    ]

    statuses = simulate(only: [], () => tasks.map_index(2, i => calls[i].send().status()))
    expect statuses == [204, 409] or statuses == [409, 201]
  })
}

// ## Replacing a registrar

// Starts the server again with this name in its settings.
fn restart_with(name: Str) {
  start(["REGISTRAR_NAME={name}", "REGISTRAR_PASSWORD={name} password"])
}

fn give(client: TestClient, name: Str, position: Position) -> Reply {
  client.put("/people/{name}/position", "\{\"position\":\"{position}\"}")
}

test "a registrar whom another makes a member is out at once, and a restart doesn't undo it" {
  with_server(() => {
    (people, first) = (open_campus(), log_in("registrar"))
    exam = enter_exam(people.ivan, "09:00:00")
    expect give(first, "registrar", :member).status() == 204
    expect give(first, "tom", :adviser).status() == 204 and first.get(exam).status() == 200

    restart_with("second")
    second = log_in("second")
    expect give(second, "registrar", :member).status() == 204
    for _ in 0..2 {
      for former in [first, log_in("registrar")] {
        expect give(former, "tom", :instructor).status() == 403
        expect former.put("/students/maya/adviser", `{"adviser":"tom"}`).status() == 403
        expect former.get(exam).status() == 404
      }

      expect second.get(exam).status() == 200
      restart_with("registrar")
    }
  })
}

type Account = registrar | second | third | ann
type Event = give(by: Account, to: Account, position: Position) | restart(Account)
type Events = List<Event> where it.size <= 8

test "a registrar stays one exactly until another makes them a member" (events: Events) {
  with_server(() => {
    _ = sign_up("ann")
    for name in ["second", "third"] { restart_with(name) }
    clients = Account.all.map(account => log_in(account.name))

    var are_registrars = Set.of([Account.registrar, :second, :third])
    for event in events {
      match event {
        :give(by, to, position) => {
          is_allowed = are_registrars.has(by)
          expect give(clients[Int(by)], to.name, position).status()
            == if is_allowed { 204 } else { 403 }
          if is_allowed and by != to and position is :member { _ = are_registrars.swap_remove(to) }
        }
        :restart(account) => restart_with(account.name)
      }

      // Only a registrar gets as far as learning that there's no such student.
      for account in Account.all {
        expect clients[Int(account)].put("/students/nobody/adviser", `{"adviser":"ann"}`).status()
          == if are_registrars.has(account) { 404 } else { 403 }
      }
    }
  })
}

test "when two registrars make each other a member at once, just one is left" {
  with_server(() => {
    restart_with("second")
    names = ["registrar", "second"]
    both = names.map(name => log_in(name))
    statuses = simulate(
      only: [],
      () => tasks.map_index(2, i => give(both[i], names[1 - i], :member).status()),
    )
    expect statuses.sorted() == [204, 403]
    for i, client in both {
      expect give(client, names[i], :member).status() == statuses[i]
    }
  })
}
