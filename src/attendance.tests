// Whoever sits an exam, or reads in a sitting, has seen it without ever fetching the paper.
import tasks
import server/scenarios { Reply, move_clock, power_loss, start }
import ./campus {
  begin_and_hand_in, Campus, enroll, open_campus_with, outcome, sections_for, sign_up, step,
  with_server,
}
import ./finals { name_stand_in }
import ./sample_exams { enter_quiz }

with scenarios

const notes = "/students/maya/notes"
const tomorrow = `{"starts_at":"2027-03-02T09:00:00Z"}`

fn make_her_tutor(people: Campus, name: Str) -> Reply {
  people.ada.put("/students/maya/grants", "\{\"tutor\":\"{name}\"}")
}

// Ben sits the exam, and only Rita fetches the paper.
fn sit_with_a_reader(people: Campus, exam: Str) {
  his = enroll(people.ivan, exam, "ben")
  expect step(people.ben, his, "begin") == "working" and sections_for(people.rita, exam) == 1
  expect step(people.ben, his, "hand-in") == "finished"
}

test "a classmate who had the paper read to him can't tutor her or read her notes until she sits" {
  with_server(() => {
    people = open_campus_with(ben: `{"reader":"rita"}`)
    exam = enter_quiz(people.ivan)
    hers = "{exam}/sittings/maya"
    expect people.ivan.put(hers, tomorrow).status() == 201
    expect people.maya.put("/students/maya/shares/ben", "").status() == 204
    expect people.ben.get(notes).status() == 200

    sit_with_a_reader(people, exam)
    for _ in 0..2 {
      expect outcome(people.ben.get(notes)) == "403 saw_exam"
      expect outcome(make_her_tutor(people, "ben")) == "409 tutor_has_seen_exam"
      power_loss()
      start([])
    }

    expect people.ivan.put(hers, `{"starts_at":"2027-03-01T09:00:00Z"}`).status() == 200
    begin_and_hand_in(people.maya, hers)
    expect people.ben.get(notes).status() == 200 and make_her_tutor(people, "ben").status() == 200
  })
}

test "her tutor sits the exam first, so she can't be enrolled and his hint is held back" {
  with_server(() => {
    people = open_campus_with(ben: `{"reader":"rita"}`)
    exam = enter_quiz(people.ivan)
    expect make_her_tutor(people, "ben").status() == 200
    sit_with_a_reader(people, exam)
    expect people.ben.post(notes, `{"text":"Revise buffers"}`).status() == 201
    expect outcome(people.ivan.put("{exam}/sittings/maya", `{}`)) == "409 tutor_has_seen_exam"

    expect people.ada.put("/students/maya/grants", `{}`).status() == 200
    hers = enroll(people.ivan, exam, "maya")
    for name in ["begin", "hand-in"] {
      expect people.maya.get(notes).json_at("items") == "[]"
      _ = step(people.maya, hers, name)
    }

    expect people.maya.get(notes).text_at("items.0.text") == "Revise buffers"
  })
}

test "whoever was his reader while he sat has seen the exam, and one from before then hasn't" {
  with_server(() => {
    (people, _) = (open_campus_with(ben: `{"reader":"rita"}`), sign_up("sam"))
    exam = enter_quiz(people.ivan)
    his = enroll(people.ivan, exam, "ben")
    expect people.ivan.put("{exam}/sittings/maya", tomorrow).status() == 201
    expect name_stand_in(people.ada, his, "pat").status() == 200
    expect people.ada.delete("{his}/reader").status() == 200
    expect step(people.ben, his, "begin") == "working" and sections_for(people.ben, exam) == 1
    expect name_stand_in(people.ada, his, "sam").status() == 200
    expect people.ada.delete("{his}/reader").status() == 200
    expect step(people.ben, his, "hand-in") == "finished"

    for name in ["rita", "sam"] {
      expect outcome(make_her_tutor(people, name)) == "409 tutor_has_seen_exam"
    }

    expect outcome(people.ivan.put("{exam}/sittings/rita", `{}`)) == "409 has_seen_exam"
    expect make_her_tutor(people, "pat").status() == 200
  })
}

test "when Ben's beginning races a change of his reader, just those who were there have seen it" {
  with_server(() => {
    people = open_campus_with(ben: `{"reader":"rita"}`)
    exam = enter_quiz(people.ivan)
    his = enroll(people.ivan, exam, "ben")
    expect people.ivan.put("{exam}/sittings/maya", tomorrow).status() == 201
    calls = [
      people.ben.new_request("POST", "{his}/begin", ""),
      people.ada.new_request("PUT", "/students/ben/grants", `{"reader":"pat"}`),
    ]

    replies = simulate(only: [], () => tasks.map_index(2, i => calls[i].send()))
    expect step(people.ben, his, "hand-in") == "finished"
    expect outcome(make_her_tutor(people, "pat")) == "409 tutor_has_seen_exam"
    expect outcome(make_her_tutor(people, "rita"))
      == if replies[0].text_at("grants.reader") == "rita" {
        "409 tutor_has_seen_exam"
      } else {
        "200"
      }
  })
}

// ## A model of who was in the room

type Helper = rita | pat | sam
type Event = advance | grant_reader(Helper?) | name_reader(Helper?)
type Events = List<Event> where it.size <= 12

// The stages of Ben's sitting, in order.
type Stage = enrolled | working | interrupted | out_of_time | finished

fn advance(people: Campus, his: Str, stage: Stage) -> Stage {
  next: Stage = match stage {
    :enrolled => :working
    :working => :interrupted
    :interrupted => :out_of_time
    :out_of_time | :finished => :finished
  }

  match stage {
    :enrolled => _ = step(people.ben, his, "begin")
    :working => _ = step(people.ivan, his, "failures")
    :interrupted => {
      _ = step(people.ben, his, "resume")
      move_clock(600s)
    }
    :out_of_time | :finished => _ = step(people.ivan, his, "close")
  }

  expect people.ben.get(his).text_at("phase") == next.name
  next
}

test "just those who were in the room are kept from her notes, her tutoring and the exam" (
  events: Events,
) {
  with_server(() => {
    (people, sam) = (open_campus_with(ben: `{"reader":"rita"}`), sign_up("sam"))
    clients = [("ben", people.ben), ("rita", people.rita), ("pat", people.pat), ("sam", sam)]
    exam = enter_quiz(people.ivan)
    his = enroll(people.ivan, exam, "ben")
    expect people.ivan.put("{exam}/sittings/maya", tomorrow).status() == 201
    for (name, _) in clients {
      expect people.maya.put("/students/maya/shares/{name}", "").status() == 204
    }

    var stage = Stage.enrolled, usual: Helper? = :rita, stand_in: Helper? = none
    var were_there = Set<Text>()
    for event in events + List.filled(4, Event.advance) {
      match event {
        :advance => stage = advance(people, his, stage)
        :grant_reader(helper) => {
          body = if helper is some(it) { "\{\"reader\":\"{it}\"}" } else { "\{}" }
          expect people.ada.put("/students/ben/grants", body).status() == 200
          usual = helper
        }
        :name_reader(helper) => {
          reply = match helper {
            some(it) => name_stand_in(people.ada, his, it.name)
            none => people.ada.delete("{his}/reader")
          }

          expect outcome(reply) == if stage is :finished { "409 finished" } else { "200" }
          stand_in = helper
        }
      }

      if stage is :working | :interrupted | :out_of_time {
        were_there.add("ben")
        if (stand_in else usual) is some(reader) { were_there.add(reader.name) }
      }

      for (name, client) in clients {
        expect outcome(client.get(notes))
          == if were_there.has(name) { "403 saw_exam" } else { "200" }
      }
    }

    for (name, _) in clients {
      expect outcome(make_her_tutor(people, name))
        == if were_there.has(name) { "409 tutor_has_seen_exam" } else { "200" }
    }

    expect people.ada.put("/students/maya/grants", `{}`).status() == 200
    for name in Helper.all.map(helper => helper.name) {
      expect outcome(people.ivan.put("{exam}/sittings/{name}", `{}`))
        == if were_there.has(name) { "409 has_seen_exam" } else { "201" }
    }
  })
}
