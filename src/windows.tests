import server/scenarios { power_loss, start }
import ./campus {
  chemistry, end_exam, enroll, enter_exam, enter_quiz, enter_short_exam, open_campus, sections_for,
  sign_up, skip_to, step, with_server,
}

with scenarios

test "each person is told their own window, and it moves with her clock" {
  with_server(() => {
    people = open_campus()
    exam = enter_exam(people.ivan, "10:00:00")
    hers = enroll(people.ivan, exam, "maya")
    path = "/students/maya/windows"
    expect people.pat.get("/me").json_at("helps") == `["maya"]`
    expect people.pat.get(path).json_at("items.0.windows")
      == `[{"role":"preparer","person":"pat","opens_at":"2027-02-28T10:00:00.000Z",`
        + `"closes_at":"2027-03-01T11:45:00.000Z","is_open":true}]`
    expect people.rita.get(path).text_at("items.0.windows.0.closes_at")
      == "2027-03-01T11:25:00.000Z"
    expect people.ivan.get(hers).int_at("windows.size") == 4
    expect people.ben.get(path).status() == 404

    skip_to("10:10:00")
    expect step(people.maya, hers, "begin") == "working"
    expect people.pat.get(path)
      .text_at("items.0.windows.0.closes_at")
      .starts_with("2027-03-01T10:10:00")
    expect people.rita.get(path)
      .text_at("items.0.windows.0.closes_at")
      .starts_with("2027-03-01T11:35:00")
    expect people.tom.get(path).json_at("items.0.windows.0.opens_at") == "null"

    skip_to("11:00:00")
    expect step(people.maya, hers, "hand-in") == "finished"
    expect people.rita.get(path)
      .text_at("items.0.windows.0.closes_at")
      .starts_with("2027-03-01T11:00:00")
    expect people.tom.get(path).json_at("items.0.windows.0.opens_at") == "null"

    skip_to("11:30:00")
    _ = end_exam(people.ivan, exam)
    expect people.tom.get(path)
      .text_at("items.0.windows.0.opens_at")
      .starts_with("2027-03-01T11:30:00")
  })
}

test "her preparer has no window for an exam without diagrams" {
  with_server(() => {
    people = open_campus()
    id = people.ivan.post("/exams", chemistry("10:00:00").replace("diagram", "practical"))
      .text_at("id")
    _ = enroll(people.ivan, "/exams/{id}", "maya")
    expect people.pat.get("/students/maya/windows").int_at("items.size") == 0
  })
}

// ## Finished sittings

test "a finished sitting keeps the reader and the preparer that it had, and access goes on as before" {
  with_server(() => {
    (people, sam) = (open_campus(), sign_up("sam"))
    (grants, listed) = ("/students/maya/grants", "/students/maya/windows")
    expect people.ada.put(grants, `{"reader":"rita","preparer":"pat","preparation_seconds":600}`)
        .status()
      == 200
    (exam, physics) =
      (enter_short_exam(people.ivan), enter_quiz(people.ivan, "2027-03-02T09:00:00Z"))
    (hers, next) = (enroll(people.ivan, exam, "maya"), enroll(people.ivan, physics, "maya"))
    expect step(people.maya, hers, "begin") == "working"
    handed_in = people.maya.post("{hers}/hand-in", "")
    expect [1, 2].map(i => handed_in.text_at("windows.{i}.person")) == ["rita", "pat"]

    expect people.ada.put(grants, `{"reader":"sam","tutor":"tom"}`).status() == 200
    for _ in 0..2 {
      shown = people.ada.get(hers)
      for i in 0..3 {
        expect shown.json_at("windows.{i}") == handed_in.json_at("windows.{i}")
      }

      expect shown.text_at("windows.3.role") == "tutor"
        and shown.text_at("windows.3.person") == "tom"
      expect shown.text_at("grants.reader") == "sam"
      expect people.ada.get(next).text_at("windows.1.person") == "sam"
      expect sam.get(listed).int_at("items.size") == 1
      expect "/exams/{sam.get(listed).text_at("items.0.exam")}" == physics

      expect sam.get(hers).status() == 200 and sections_for(sam, exam) == 0
      for former in [people.rita, people.pat] {
        expect former.get(hers).status() == 404 and former.get(listed).status() == 404
        expect former.post("{exam}/questions", "").status() == 404
      }

      power_loss()
      start([])
    }
  })
}
