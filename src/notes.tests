import server/scenarios { TestClient, move_clock, power_loss, start }
import ./campus {
  begin_and_hand_in, Campus, end_exam, enroll, mayas_grants, open_campus, open_campus_with, outcome,
  sections_for, skip_to, step, with_server,
}
import ./sample_exams { enter_exam, enter_short_exam }

with scenarios

const notes = "/students/maya/notes"
const note = `{"text":"Revise buffers."}`

test "she and her tutor write her notes, and those she shares them with read them" {
  with_server(() => {
    people = open_campus()
    expect people.tom.post(notes, note).status() == 201
      and people.maya.post(notes, note).status() == 201
    expect people.maya.get(notes).text_at("items.0.author") == "tom"
    for outsider in [people.ada, people.ivan, people.rita, people.pat, people.ben] {
      expect outsider.get(notes).status() == 404 and outsider.post(notes, note).status() == 404
    }

    expect people.tom.put("/students/maya/shares/pat", "").status() == 404
    expect people.maya.put("/students/maya/shares/pat", "").status() == 204
    expect people.maya.get("/students/maya/shares").text_at("items.0.name") == "pat"
    expect people.pat.get(notes).int_at("items.size") == 2
    expect people.pat.post(notes, note).status() == 403
    expect people.maya.delete("/students/maya/shares/pat").status() == 204
    expect people.pat.get(notes).status() == 404

    // An account that no staff member has dealt with can't store anything.
    expect people.pat.post("/students/pat/notes", note).status() == 404
  })
}

test "her notes come 50 to a page, unless she asks for another size from 1 to 200" {
  with_server(() => {
    people = open_campus()
    written = List.filled_by(51, i => "{i + 1}")
    for text in written { write_note(people.maya, text) }

    expect texts_for(people.maya) == written[..50]
    last = people.maya.get("{notes}?from={people.maya.get(notes).text_at("next")}")
    expect last.int_at("items.size") == 1 and last.text_at("items.0.text") == "51"
    expect last.json_at("next") == "null"
    for limit in [0, 201] {
      expect people.maya.get("{notes}?limit={limit}").status() == 400
    }
  })
}

test "sharing again or stopping a share that she never made changes nothing, and only she sees it" {
  with_server(() => {
    (people, shares) = (open_campus(), "/students/maya/shares")
    expect people.maya.put("{shares}/pat", "").status() == 204
    since = people.maya.get(shares).text_at("items.0.since")
    move_clock(1s)
    expect people.maya.put("{shares}/pat", "").status() == 204
    expect people.maya.delete("{shares}/rita").status() == 204
    expect people.maya.put("{shares}/nobody", "").status() == 404

    listed = people.maya.get(shares)
    expect listed.int_at("items.size") == 1 and listed.text_at("items.0.name") == "pat"
    expect listed.text_at("items.0.since") == since
    for other in [people.pat, people.tom, people.ada] { expect other.get(shares).status() == 404 }
  })
}

test "whoever has seen her exam is out of her notes until she finishes" {
  with_server(() => {
    people = open_campus()
    for name in ["pat", "ivan", "rita", "ben"] {
      expect people.maya.put("/students/maya/shares/{name}", "").status() == 204
    }

    exam = enter_exam(people.ivan, "10:00:00")
    hers = enroll(people.ivan, exam, "maya")
    expect people.ivan.put("{exam}/sittings/ben", `{"starts_at":"2027-03-01T09:00:00Z"}`).status()
      == 201
    expect outcome(people.ivan.get(notes)) == "403 saw_exam"

    // Being allowed to look isn't the same as having looked.
    expect people.pat.get(notes).status() == 200
    expect sections_for(people.pat, exam) == 1
    expect step(people.ben, "{exam}/sittings/ben", "begin") == "working"
      and sections_for(people.ben, exam) == 3
    power_loss()
    start([])
    skip_to("10:00:00")
    expect step(people.maya, hers, "begin") == "working"
    expect sections_for(people.maya, exam) == 3 and sections_for(people.rita, exam) == 3

    // Running out of time isn't finishing, since a failure may still give her more.
    skip_to("12:00:00")
    insiders = [people.pat, people.ivan, people.rita, people.ben]
    expect insiders.all(client => client.get(notes).status() == 403)
    expect people.maya.get(notes).status() == 200 and people.tom.get(notes).status() == 200

    // Ben hasn't finished, and that doesn't matter here.
    expect step(people.maya, hers, "hand-in") == "finished"
    expect insiders.all(client => client.get(notes).status() == 200)
  })
}

test "a preparer who has seen her exam stays out, even if she's withdrawn and enrolled again" {
  with_server(() => {
    people = open_campus()
    exam = enter_exam(people.ivan, "09:30:00")
    hers = enroll(people.ivan, exam, "maya")
    expect sections_for(people.pat, exam) == 1
    pat_tutors = mayas_grants(preparer: "rita", tutor: "pat")
    expect people.ada.put("/students/maya/grants", pat_tutors).status() == 409
    expect people.ivan.put(hers, `{}`).status() == 200

    // Pat can become her tutor only while she isn't enrolled.
    expect people.ivan.delete(hers).status() == 204
    expect people.ada.put("/students/maya/grants", pat_tutors).status() == 200
    expect people.pat.get(notes).status() == 403 and people.pat.post(notes, note).status() == 403

    // Her adviser has to take Pat off before she can be enrolled.
    expect outcome(people.ivan.put(hers, `{}`)) == "409 tutor_has_seen_exam"
    expect people.ada.put("/students/maya/grants", `{}`).status() == 200
    _ = enroll(people.ivan, exam, "maya")
    expect people.ada.put("/students/maya/grants", pat_tutors).status() == 409
    expect people.maya.put("/students/maya/shares/pat", "").status() == 204
    expect people.pat.get(notes).status() == 403 and people.pat.post(notes, note).status() == 403
    expect people.pat.post("{exam}/questions", "").status() == 404
    expect people.tom.get(notes).status() == 404

    skip_to("09:30:00")
    begin_and_hand_in(people.maya, hers)
    expect people.ada.put("/students/maya/grants", pat_tutors).status() == 200
    expect people.pat.post(notes, note).status() == 201
  })
}

test "an exam that she was withdrawn from shuts her notes until she can't be enrolled again" {
  with_server(() => {
    people = open_campus()
    expect people.maya.put("/students/maya/shares/pat", "").status() == 204
    expect people.ada.put("/students/ben/grants", `{"tutor":"tom"}`).status() == 200
    exam = enter_exam(people.ivan, "09:00:00")
    (hers, his) = (enroll(people.ivan, exam, "maya"), enroll(people.ivan, exam, "ben"))
    expect sections_for(people.pat, exam) == 1
    expect people.ivan.delete(hers).status() == 204
    begin_and_hand_in(people.ben, his)
    expect outcome(people.pat.get(notes)) == "403 saw_exam"

    _ = end_exam(people.ivan, exam)
    expect sections_for(people.tom, exam) == 3
    expect people.pat.get(notes).status() == 200 and people.tom.post(notes, note).status() == 201
  })
}

test "ending an exam that she dropped opens her notes, though no tutor has fetched the paper" {
  with_server(() => {
    people = open_campus_with(maya: `{"tutor":"tom"}`)
    exam = enter_short_exam(people.ivan)
    expect people.ivan.delete(enroll(people.ivan, exam, "maya")).status() == 204
    expect people.ada.put("/students/ben/grants", `{"reader":"tom"}`).status() == 200
    his = enroll(people.ivan, exam, "ben")
    expect step(people.ben, his, "begin") == "working" and sections_for(people.tom, exam) == 2
    expect step(people.ben, his, "hand-in") == "finished"
    expect outcome(people.tom.get(notes)) == "403 saw_exam"

    _ = end_exam(people.ivan, exam)
    expect people.tom.get(notes).status() == 200 and people.tom.post(notes, note).status() == 201
    expect people.maya.get(notes).int_at("items.size") == 1
  })
}

test "what someone wrote after seeing an exam is held back from when she's enrolled in it" {
  with_server(() => {
    people = open_campus()
    bens_grants = `{"preparer":"tom","preparation_seconds":86400}`
    expect people.ada.put("/students/ben/grants", bens_grants).status() == 200
    exam = enter_exam(people.ivan, "09:30:00")
    his = enroll(people.ivan, exam, "ben")
    expect people.tom.post(notes, note).status() == 201
    skip_to("09:30:00")
    expect sections_for(people.tom, exam) == 1
    expect people.tom.post(notes, `{"text":"It's benzene."}`).status() == 201
    expect step(people.ben, his, "begin") == "working"

    expect people.ada.put("/students/maya/grants", `{"tutor":"rita"}`).status() == 200
    hers = enroll(people.ivan, exam, "maya")
    expect step(people.maya, hers, "begin") == "working" and sections_for(people.maya, exam) == 3
    expect people.maya.post(notes, `{"text":"My own."}`).status() == 201
    expect texts_for(people.maya) == ["Revise buffers.", "My own."]
    expect texts_for(people.rita) == ["Revise buffers."]

    expect step(people.maya, hers, "hand-in") == "finished"
    expect people.maya.get(notes).text_at("items.1.text") == "It's benzene."
  })
}

// ## What she writes during a sitting

fn write_note(client: TestClient, text: Str) {
  expect client.post(notes, "\{\"text\":\"{text}\"}").status() == 201
}

fn texts_for(client: TestClient) -> List<Text> {
  page = client.get(notes)
  List.filled_by(page.int_at("items.size"), i => page.text_at("items.{i}.text"))
}

test "what she writes during a sitting is hers alone until the exam has ended" {
  with_server(() => {
    people = open_campus_with(maya: `{"tutor":"tom"}`)
    exam = enter_short_exam(people.ivan)
    (hers, his) = (enroll(people.ivan, exam, "maya"), enroll(people.ivan, exam, "ben"))
    expect people.maya.put("/students/maya/shares/ben", "").status() == 204
    write_note(people.maya, "before")
    expect step(people.maya, hers, "begin") == "working"
    write_note(people.maya, "during")
    write_note(people.tom, "good luck")
    expect step(people.maya, hers, "hand-in") == "finished"
    write_note(people.maya, "after")

    all_four: List<Text> = ["before", "during", "good luck", "after"]
    others = [people.tom, people.ben]
    expect texts_for(people.maya) == all_four
    for other in others { expect texts_for(other) == ["before", "good luck", "after"] }
    begin_and_hand_in(people.ben, his)
    for other in others { expect texts_for(other) == ["before", "good luck", "after"] }
    _ = end_exam(people.ivan, exam)
    for other in others { expect texts_for(other) == all_four }
  })
}

test "just what she writes during a sitting is held back, even if the clock is set back" {
  with_server(() => {
    people = open_campus_with(maya: `{"tutor":"tom"}`)
    hers = enroll(people.ivan, enter_exam(people.ivan, "09:00:00"), "maya")
    skip_to("09:30:00")

    // The store's time stands still through a small step, so that all of these tie.
    back = each(-5s, -5m)
    write_note(people.maya, "before")
    move_clock(back)
    expect step(people.maya, hers, "begin") == "working"
    move_clock(back)
    write_note(people.maya, "during")
    expect step(people.maya, hers, "hand-in") == "finished"
    write_note(people.maya, "after")
    expect texts_for(people.tom) == ["before", "after"]
  })
}

// An exam's stages for her, in order.
type Stage = enrolled | working | interrupted | finished | ended

type Which = Int where 0 <= it <= 1
type Event = advance(Which) | tutor_writes
type Events = List<Event> where it.size <= 14

// `waits_for` has the exams that have to end before anyone else sees it.
data ModelNote { text: Text, waits_for: List<Int> }

// Takes her on to the next stage of an exam, unless she's working on the other one.
fn advance(people: Campus, exam: Str, stage: Stage, other: Stage) -> Stage {
  hers = "{exam}/sittings/maya"
  (client, name, phase, next): (TestClient, Str, Str, Stage) = match stage {
    :enrolled if other is :working => (people.maya, "begin", "in_another_exam", :enrolled)
    :enrolled => (people.maya, "begin", "working", :working)
    :working => (people.ivan, "failures", "interrupted", :interrupted)
    :interrupted => (people.maya, "hand-in", "finished", :finished)
    :finished | :ended => {
      _ = end_exam(people.ivan, exam)
      return :ended
    }
  }

  expect step(client, hers, name) == phase
  next
}

test "others see all her notes but those from a sitting whose exam hasn't ended" (events: Events) {
  with_server(() => {
    people = open_campus_with(maya: `{"tutor":"tom"}`)
    expect people.maya.put("/students/maya/shares/ben", "").status() == 204
    exams = [0, 1].map(_ => enter_short_exam(people.ivan))
    for exam in exams { _ = enroll(people.ivan, exam, "maya") }

    // She writes after every event, and in the end both exams run their course.
    var stages: List<Stage> = [:enrolled, :enrolled], model = List<ModelNote>()
    closing = List.filled_by(10, i => Event.advance(i % 2))
    for event in events + closing {
      match event {
        :advance(i) => stages[i] = advance(people, exams[i], stages[i], stages[1 - i])
        :tutor_writes => {
          write_note(people.tom, "his")
          model.push(ModelNote { text: "his", waits_for: [] })
        }
      }

      text = "{model.size}"
      write_note(people.maya, text)
      waits_for = [0, 1].filter(i => stages[i] is :working | :interrupted)
      model.push(ModelNote { text, waits_for })

      shown = model.filter(it => it.waits_for.all(i => stages[i] is :ended)).map(it => it.text)
      expect texts_for(people.tom) == shown and texts_for(people.ben) == shown
      expect texts_for(people.maya) == model.map(it => it.text)
    }

    expect texts_for(people.tom).size == model.size
  })
}

test "pages of her notes don't show that any is held back" {
  with_server(() => {
    people = open_campus_with(maya: `{"tutor":"tom"}`)
    hers = enroll(people.ivan, enter_short_exam(people.ivan), "maya")
    expect step(people.maya, hers, "begin") == "working"
    for text in ["one", "two"] {
      write_note(people.maya, "during")
      write_note(people.tom, text)
    }

    write_note(people.maya, "during")
    first = people.tom.get("{notes}?limit=1")
    last = people.tom.get("{notes}?limit=1&from={first.text_at("next")}")
    expect first.text_at("items.0.text") == "one" and last.text_at("items.0.text") == "two"
    expect last.json_at("next") == "null"
  })
}
