import tasks
import server/scenarios { TestClient, kill, move_clock, start }
import ./campus {
  appoint, enroll, log_in, open_campus, outcome, sections_for, sign_up, step, with_server,
}
import ./finals { at, collisions_in, grant, name_stand_in, open_campus_sharing_a_reader }
import ./sample_exams { enter_final, enter_short_exam }

with scenarios

const at_once = "2027-03-01T09:00:00Z"

// Whose the reader's window is, for a student who has a reader.
fn reader_of(client: TestClient, sitting: Str) -> Text {
  shown = client.get(sitting)
  expect shown.text_at("windows.1.role") == "reader"
  shown.text_at("windows.1.person")
}

test "a stand-in clears a reader's collision, and goes when she's withdrawn" {
  with_server(() => {
    (people, sam) = (open_campus_sharing_a_reader(), sign_up("sam"))
    exam = enter_final(people.ivan, at("09:00"))
    (hers, his) = (enroll(people.ivan, exam, "maya"), enroll(people.ivan, exam, "ben"))
    expect [hers, his].all(it => collisions_in(people.ada, it) == ["reader 09:00-12:00"])
    expect name_stand_in(people.ada, his, "tom").status() == 409
    expect name_stand_in(people.ada, his, "ben").status() == 400
    expect name_stand_in(people.ada, his, "nobody").status() == 400
    expect name_stand_in(people.ivan, his, "sam").status() == 403
    expect reader_of(people.ada, his) == "rita"
    expect name_stand_in(people.ada, his, "sam").text_at("windows.1.person") == "sam"

    for _ in 0..2 {
      expect reader_of(sam, his) == "sam" and sam.get(his).text_at("grants.reader") == "rita"
      expect [hers, his].all(it => collisions_in(people.ada, it).is_empty())
      expect people.rita.get(his).status() == 404
      expect sam.get("/me").json_at("helps") == `["ben"]`
      kill()
      start([])
    }

    expect people.ivan.delete(his).status() == 204
    _ = enroll(people.ivan, exam, "ben")
    expect reader_of(people.rita, his) == "rita" and sam.get(his).status() == 404
    expect sam.get("/me").json_at("helps") == "[]"
    expect [hers, his].all(it => collisions_in(people.ada, it) == ["reader 09:00-12:00"])
  })
}

test "a stand-in takes over while she sits" {
  with_server(() => {
    (people, sam) = (open_campus_sharing_a_reader(), sign_up("sam"))
    chemistry = enter_final(people.ivan, at_once)
    hers = enroll(people.ivan, chemistry, "maya")
    physics = enter_final(people.ivan, at("12:00"))
    later = enroll(people.ivan, physics, "maya")
    expect people.maya.put("/students/maya/shares/sam", "").status() == 204
    expect step(people.maya, hers, "begin") == "working"
    expect sections_for(people.rita, chemistry) == 1
    expect sam.get("/students/maya/notes").status() == 200
    expect name_stand_in(people.ada, hers, "sam").status() == 200

    expect people.rita.post("{chemistry}/questions", "").status() == 404
    expect people.rita.post("{hers}/failures", `{}`).status() == 404
    expect outcome(sam.get("/students/maya/notes")) == "403 saw_exam"
    expect sections_for(sam, chemistry) == 1
    for (reader, exam) in [(sam, chemistry), (people.rita, physics)] {
      listed = reader.get("/students/maya/windows")
      expect listed.int_at("items.size") == 1 and "/exams/{listed.text_at("items.0.exam")}" == exam
    }

    expect sam.get(later).status() == 404
    expect step(sam, hers, "failures") == "interrupted" and sections_for(sam, chemistry) == 0

    expect step(people.maya, hers, "hand-in") == "finished"
    expect sam.get("/students/maya/notes").status() == 200
    for reply in [people.ada.delete("{hers}/reader"), name_stand_in(people.ada, hers, "pat")] {
      expect outcome(reply) == "409 finished"
    }

    expect reader_of(sam, hers) == "sam" and sections_for(sam, chemistry) == 0
    expect people.rita.get(hers).status() == 404
    expect sam.get("/me").json_at("helps") == "[]"
    expect sam.get("/students/maya/windows").status() == 404
  })
}

test "a usual reader who also prepares her diagrams keeps just that role beside a stand-in" {
  with_server(() => {
    (people, sam) = (open_campus(), sign_up("sam"))
    granted = `{"reader":"rita","preparer":"rita","preparation_seconds":600}`
    expect people.ada.put("/students/maya/grants", granted).status() == 200
    exam = enter_short_exam(people.ivan)
    hers = enroll(people.ivan, exam, "maya")
    expect name_stand_in(people.ada, hers, "sam").status() == 200

    expect people.rita.get(hers).status() == 404
    expect people.rita.post("{exam}/questions", "").json_at("sections")
      == `[{"kind":"diagram","questions":["Name this benzene ring."]}]`
    listed = people.rita.get("/students/maya/windows")
    expect listed.int_at("items.size") == 1 and listed.int_at("items.0.windows.size") == 1
    expect listed.text_at("items.0.windows.0.role") == "preparer"

    expect step(people.maya, hers, "begin") == "working"
    expect sections_for(people.rita, exam) == 0 and sections_for(sam, exam) == 2
  })
}

test "a change of reader during a break or a failure leaves her clock alone" {
  with_server(() => {
    people = open_campus_sharing_a_reader()
    exam = enter_final(people.ivan, at_once)
    hers = enroll(people.ivan, exam, "maya")
    for name in ["begin", "break"] { _ = step(people.maya, hers, name) }
    if each(false, true) { expect step(people.rita, hers, "failures") == "interrupted" }
    stops = people.maya.get(hers).json_at("stops")

    move_clock(60s)
    expect name_stand_in(people.ada, hers, "pat").json_at("stops") == stops
    expect people.ada.delete("{hers}/reader").json_at("stops") == stops
    expect step(people.maya, hers, "resume") == "working" and sections_for(people.rita, exam) == 1
    expect people.pat.post("{exam}/questions", "").status() == 404
  })
}

test "only her adviser names or removes a stand-in, who stays through a move or new grants" {
  with_server(() => {
    (people, sam) = (open_campus_sharing_a_reader(), sign_up("sam"))
    hers = enroll(people.ivan, enter_final(people.ivan, at("09:00")), "maya")
    expect people.ada.delete("{hers}/reader").text_at("windows.1.person") == "rita"
    expect name_stand_in(people.ada, hers, "sam").status() == 200
    for (clients, status) in [
      ([people.maya, sam, people.ivan, log_in("registrar")], 403),
      ([people.rita, people.tom, people.ben, appoint("other", "adviser")], 404),
    ] {
      for client in clients {
        expect name_stand_in(client, hers, "pat").status() == status
        expect client.delete("{hers}/reader").status() == status
      }
    }

    expect people.ivan.put(hers, `{"starts_at":"2027-04-06T09:00:00Z"}`).status() == 200
    expect people.ada.put("/students/maya/grants", `{}`).status() == 200
    expect reader_of(sam, hers) == "sam"
    expect people.ada.delete("{hers}/reader").int_at("windows.size") == 1
    expect name_stand_in(people.ada, hers, "pat").text_at("windows.1.person") == "pat"
  })
}

test "someone who helps her in several ways has her once among their students" {
  with_server(() => {
    people = open_campus_sharing_a_reader()
    for start_time in [at("09:00"), at("15:00")] {
      hers = enroll(people.ivan, enter_final(people.ivan, start_time), "maya")
      expect name_stand_in(people.ada, hers, "rita").status() == 200
    }

    expect people.rita.get("/me").json_at("helps") == `["maya","ben"]`
    expect people.ada.get("/collisions").json_at("items") == "[]"
  })
}

test "a stand-in collides with his other sittings, as a reader or a student" {
  with_server(() => {
    people = open_campus_sharing_a_reader()
    grant(people, "ben", reader: "pat")
    hers = enroll(people.ivan, enter_final(people.ivan, at("09:00")), "maya")
    his = enroll(people.ivan, enter_final(people.ivan, at("11:00")), "ben")
    for (stand_in, role) in [("pat", "reader"), ("ben", "student")] {
      expect name_stand_in(people.ada, hers, stand_in).status() == 200
      expect collisions_in(people.ada, hers) == ["reader 11:00-12:30"]
      expect collisions_in(people.ada, his) == ["{role} 11:00-12:30"]
    }
  })
}

test "roles conflict for a stand-in, and for her usual reader only once he's removed" {
  with_server(() => {
    (people, _) = (open_campus_sharing_a_reader(), sign_up("sam"))
    exam = enter_final(people.ivan, at("09:00"))
    his = enroll(people.ivan, exam, "ben")
    expect name_stand_in(people.ada, his, "sam").status() == 200
    expect people.ivan.put("{exam}/sittings/sam", `{}`).status() == 409
    expect people.ada.put("/students/ben/grants", `{"tutor":"sam"}`).status() == 409

    ritas = enroll(people.ivan, exam, "rita")
    expect people.ada.delete("{his}/reader").status() == 409
    expect name_stand_in(people.ada, his, "rita").status() == 409
    expect reader_of(people.ada, his) == "sam"
    expect people.ivan.delete(ritas).status() == 204
    expect people.ada.delete("{his}/reader").status() == 200
  })
}

test "when naming a stand-in races his enrollment and her move, he gets just one role" {
  with_server(() => {
    people = open_campus_sharing_a_reader()
    exam = enter_final(people.ivan, at("09:00"))
    hers = enroll(people.ivan, exam, "maya")
    calls = [
      people.ada.new_request("PUT", "{hers}/reader", `{"reader":"pat"}`),
      people.ivan.new_request("PUT", "{exam}/sittings/pat", `{}`),
      people.ivan.new_request("PUT", hers, `{"starts_at":"2027-04-06T09:00:00Z"}`),
    ]

    statuses = simulate(only: [], () => tasks.map_index(3, i => calls[i].send().status()))
    expect statuses == [200, 409, 200] or statuses == [409, 201, 200]
    expect reader_of(people.ada, hers) == if statuses[0] == 200 { "pat" } else { "rita" }
  })
}
