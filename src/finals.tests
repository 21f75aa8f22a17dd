// Helpers for the scenes of a finals week, in which an adviser clears collisions.
import json
import server/scenarios { Reply, TestClient }
import ./campus { Campus, open_campus_with }

// Maya and Ben have time and a half for writing, and Rita reads for both. Maya also has half an
// hour of rest, and Tom as her tutor. So a final takes her three and a half hours, and him three.
pub fn open_campus_sharing_a_reader() -> Campus {
  people = open_campus_with()
  grant(people, "maya", rest_seconds: 1_800)
  grant(people, "ben")
  people
}

pub fn grant(
  people: Campus,
  student: Str,
  rest_seconds: Int = 0,
  gap_seconds: Int = 0,
  reader: Str = "rita",
) {
  common = json
    .object()
    .object("extra_time", json.object().put("written", 50))
    .put("rest_seconds", rest_seconds)
    .put("gap_seconds", gap_seconds)
    .put("reader", reader)
  body = if student == "maya" { common.put("tutor", "tom").finish() } else { common.finish() }
  expect people.ada.put("/students/{student}/grants", body).status() == 200
}

// This time on a day in the month after a scene begins, as a reply shows it.
pub fn at(clock_time: Str) -> Text { "2027-04-05T{clock_time}:00.000Z" }

// A sitting's collisions, each as "reader 09:00-12:00".
pub fn collisions_in(client: TestClient, sitting: Str) -> List<Text> {
  reply = client.get(sitting)
  List.filled_by(reply.int_at("collisions.size"), i => {
    (from, until) = (reply.text_at("collisions.{i}.from"), reply.text_at("collisions.{i}.until"))
    "{reply.text_at("collisions.{i}.role")} {from[11..16]}-{until[11..16]}"
  })
}

pub fn name_stand_in(client: TestClient, sitting: Str, name: Str) -> Reply {
  client.put("{sitting}/reader", json.object().put("reader", name).finish())
}

pub fn between(from: Str, until: Str) -> Text {
  json.object().put("from", from).put("until", until).finish()
}

pub fn give_leeway(manager: TestClient, exam: Str, from: Str, until: Str) {
  expect manager.put("{exam}/leeway", between(from, until)).json_at("leeway")
    == between(from, until)
}

// Books a sitting, and returns its new start or the code of the refusal. Each period comes from
// `between`.
pub fn book_in(client: TestClient, sitting: Str, periods: [Text]) -> Text {
  reply = client.post("{sitting}/book", booking_of(periods))
  expect reply.status() == 200 or reply.status() == 409
  reply.text_at(if reply.status() == 200 { "starts_at" } else { "error" })
}

// Books a sitting within one period, and sends this memo.
pub fn book_with_memo(client: TestClient, sitting: Str, period: Str, memo: Str) -> Reply {
  client.post("{sitting}/book", `{"periods":[` + period + `],"memo":` + json.quote(memo) + `}`)
}

pub fn booking_of(periods: [Text]) -> Text { `{"periods":[` + periods.join(",") + `]}` }
