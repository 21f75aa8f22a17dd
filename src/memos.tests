// Scenes about the memo that her adviser keeps with a booking.
import json
import tasks
import server/scenarios { Reply, TestClient, kill, move_clock, start }
import ./campus { appoint, Campus, enroll, log_in, open_campus, outcome, sign_up, with_server }
import ./finals { at, between, book_in, book_with_memo, give_leeway, grant, name_stand_in }
import ./sample_exams { enter_final }

with scenarios

const dialysis = "Dialysis in the morning"

fn afternoon(from: Str) -> Text { between(at(from), at("18:00")) }

// Enrolls Maya in an exam at 09:00 that takes her three hours, and returns the sitting's path.
fn enroll_maya(people: Campus) -> Text {
  grant(people, "maya")
  exam = enter_final(people.ivan, at("09:00"))
  give_leeway(people.ivan, exam, at("08:00"), at("16:00"))
  enroll(people.ivan, exam, "maya")
}

// The same, and then Ada books her for 13:00 because of her dialysis.
fn book_maya(people: Campus) -> Text {
  hers = enroll_maya(people)
  expect shows(book_with_memo(people.ada, hers, afternoon("13:00"), dialysis), "13:00", dialysis)
  hers
}

// Whether the reply is a sitting with this start and this memo.
fn shows(reply: Reply, clock_time: Str, memo: Str?) -> Bool {
  reply.text_at("starts_at") == at(clock_time) and match memo {
    some(text) => reply.text_at("memo") == text
    none => reply.json_at("memo") == "null"
  }
}

test "she and her adviser find a booking's memo with the sitting, even after a restart" {
  with_server(() => {
    people = open_campus()
    hers = enroll_maya(people)
    expect shows(people.ada.get(hers), "09:00", none)
    expect shows(book_with_memo(people.ada, hers, afternoon("13:00"), dialysis), "13:00", dialysis)
    for _ in 0..2 {
      for client in [people.ada, people.maya] {
        expect shows(client.get(hers), "13:00", dialysis)
        expect client.get("/students/maya/sittings").text_at("items.0.memo") == dialysis
      }

      kill()
      start([])
    }
  })
}

test "a booking keeps the memo, replaces it or removes it" {
  with_server(() => {
    people = open_campus()
    (hers, later) = (book_maya(people), afternoon("14:00"))
    expect book_in(people.ada, hers, [later]) == at("14:00")
    expect shows(people.ada.get(hers), "14:00", dialysis)
    with_null = `{"periods":[` + later + `],"memo":null}`
    expect shows(people.ada.post("{hers}/book", with_null), "14:00", dialysis)

    for memo in ["Taxi comes at half past one", " ", " \"Two\"\n<lines>\t"] {
      expect shows(book_with_memo(people.ada, hers, later, memo), "14:00", memo)
    }

    for _ in 0..2 {
      expect shows(book_with_memo(people.ada, hers, later, ""), "14:00", none)
    }
  })
}

test "a memo has at most 500 bytes, and a refused booking changes nothing" {
  with_server(() => {
    people = open_campus()
    (hers, later, longest) = (book_maya(people), afternoon("14:00"), "é".repeat(250))
    expect outcome(book_with_memo(people.ada, hers, between(at("13:00"), at("15:00")), "Other"))
      == "409 no_free_time"
    for extra in ["é", "e"] {
      expect book_with_memo(people.ada, hers, later, longest + extra).status() == 400
    }

    expect shows(people.ada.get(hers), "13:00", dialysis)
    expect shows(book_with_memo(people.ada, hers, later, longest), "14:00", longest)
  })
}

test "each sitting in her adviser's list of collisions has its own memo" {
  with_server(() => {
    people = open_campus()
    hers = book_maya(people)
    _ = enroll(people.ivan, enter_final(people.ivan, at("14:00")), "maya")
    listed = people.ada.get("/collisions")
    expect listed.int_at("items.size") == 2
    expect hers == "/exams/{listed.text_at("items.0.exam")}/sittings/maya"
    expect listed.text_at("items.0.memo") == dialysis and listed.json_at("items.1.memo") == "null"
  })
}

test "a memo stays through a move, a stand-in and new grants, and goes when she's withdrawn" {
  with_server(() => {
    (people, _) = (open_campus(), sign_up("sam"))
    hers = book_maya(people)
    expect people.ivan.put(hers, json.object().put("starts_at", at("10:00")).finish()).status()
      == 200
    expect shows(name_stand_in(people.ada, hers, "sam"), "10:00", dialysis)
    grant(people, "maya", rest_seconds: 600)
    expect shows(people.ada.get(hers), "10:00", dialysis)
    expect shows(people.ada.delete("{hers}/reader"), "10:00", dialysis)

    expect people.ivan.delete(hers).status() == 204
    expect people.ivan.put(hers, `{}`).status() == 201
    expect shows(people.ada.get(hers), "09:00", none)
  })
}

test "a memo passes to her new adviser, and nobody else replaces it" {
  with_server(() => {
    (people, abe) = (open_campus(), appoint("abe", "adviser"))
    hers = book_maya(people)
    expect log_in("registrar").put("/students/maya/adviser", `{"adviser":"abe"}`).status() == 204
    expect shows(abe.get(hers), "13:00", dialysis)
    expect shows(book_with_memo(abe, hers, afternoon("13:00"), "Taxi"), "13:00", "Taxi")

    expect people.ada.get(hers).status() == 404
    expect book_with_memo(people.ada, hers, afternoon("14:00"), "Ada's").status() == 404
    expect book_with_memo(people.maya, hers, afternoon("14:00"), "Mine").status() == 403
    expect shows(people.maya.get(hers), "13:00", "Taxi")
  })
}

test "whatever fails, the start and the memo come from the same one of two bookings at once" {
  with_server(() => {
    people = open_campus()
    hers = book_maya(people)
    times = ["14:00", "15:00"]
    replies = simulate(() => tasks.map_index(2, i => {
      book_with_memo(people.ada, hers, afternoon(times[i]), "Taxi at {times[i]}")
    }))

    saved = people.ada.get(hers)
    is_unchanged = shows(saved, "13:00", dialysis)
    expect is_unchanged or times.any(it => shows(saved, it, "Taxi at {it}"))
    if replies.any(reply => reply.end is :status(200)) { expect not is_unchanged }
  })
}

const clinic = "Came late from the clinic"

// Books Maya into an exam that began an hour ago, waits for her start, and returns the sitting's
// path and the period that was booked.
fn book_late_arrival(people: Campus) -> (Text, Text) {
  (from, until) = ("2027-03-01T08:00:00.000Z", "2027-03-02T09:00:00.000Z")
  grant(people, "maya")
  exam = enter_final(people.ivan, from)
  give_leeway(people.ivan, exam, from, until)
  (hers, period) = (enroll(people.ivan, exam, "maya"), between(from, until))
  expect book_with_memo(people.ada, hers, period, clinic).text_at("memo") == clinic
  move_clock(1s)
  (hers, period)
}

test "a memo stays after she has finished, and can't be replaced then" {
  with_server(() => {
    people = open_campus()
    (hers, period) = book_late_arrival(people)
    for name in ["begin", "hand-in"] {
      expect people.maya.post("{hers}/{name}", "").text_at("memo") == clinic
    }

    expect outcome(book_with_memo(people.ada, hers, period, "Other")) == "409 already_begun"
    expect people.ada.get(hers).text_at("memo") == clinic
  })
}

test "her instructor, her readers and the registrar get null, alone, in a list and in a reply" {
  with_server(() => {
    (people, sam) = (open_campus(), sign_up("sam"))
    (hers, _) = book_late_arrival(people)
    managers = [people.ivan, log_in("registrar")]
    var replies = List<Reply>()
    for manager in managers {
      expect manager.get(hers.trim_suffix("/maya")).json_at("items.0.memo") == "null"
      replies += [manager.get(hers), manager.put(hers, `{}`)]
    }

    expect people.maya.post("{hers}/begin", "").text_at("memo") == clinic
    replies += [people.rita.get(hers), people.rita.post("{hers}/failures", `{}`)]
    replies.push(people.ivan.post("{hers}/resume", ""))
    expect name_stand_in(people.ada, hers, "sam").text_at("memo") == clinic
    replies.push(sam.get(hers))
    move_clock(4h)
    replies.push(people.ivan.post("{hers}/close", ""))
    expect replies.all(reply => reply.json_at("memo") == "null" and not reply.contains("clinic"))
  })
}
