import server/scenarios
import ./campus { chemistry, end_exam, enroll, enter_exam, open_campus, skip_to, step, with_server }

with scenarios

test "each person is told their own window, and it moves with her clock" {
  with_server(() => {
    people = open_campus()
    exam = enter_exam(people.ivan, "10:00:00")
    hers = enroll(people.ivan, exam, "maya")
    path = "/students/maya/windows"
    expect people.pat.get("/me").json_at("helps") == `["maya"]`
    expect people.pat.get(path).json_at("items.0.windows")
      == `[{"role":"preparer","person":"pat","opens_at":"2027-02-28T10:00:00.000Z",`
        + `"closes_at":"2027-03-01T11:45:00.000Z","is_open":true}]`
    expect people.rita.get(path).text_at("items.0.windows.0.closes_at")
      == "2027-03-01T11:25:00.000Z"
    expect people.ivan.get(hers).int_at("windows.size") == 4
    expect people.ben.get(path).status() == 404

    skip_to("10:10:00")
    expect step(people.maya, hers, "begin") == "working"
    expect people.pat.get(path)
      .text_at("items.0.windows.0.closes_at")
      .starts_with("2027-03-01T10:10:00")
    expect people.rita.get(path)
      .text_at("items.0.windows.0.closes_at")
      .starts_with("2027-03-01T11:35:00")
    expect people.tom.get(path).json_at("items.0.windows.0.opens_at") == "null"

    skip_to("11:00:00")
    expect step(people.maya, hers, "hand-in") == "finished"
    expect people.rita.get(path)
      .text_at("items.0.windows.0.closes_at")
      .starts_with("2027-03-01T11:00:00")
    expect people.tom.get(path).json_at("items.0.windows.0.opens_at") == "null"

    skip_to("11:30:00")
    _ = end_exam(people.ivan, exam)
    expect people.tom.get(path)
      .text_at("items.0.windows.0.opens_at")
      .starts_with("2027-03-01T11:30:00")
  })
}

test "her preparer has no window for an exam without diagrams" {
  with_server(() => {
    people = open_campus()
    id = people.ivan.post("/exams", chemistry("10:00:00").replace("diagram", "practical"))
      .text_at("id")
    _ = enroll(people.ivan, "/exams/{id}", "maya")
    expect people.pat.get("/students/maya/windows").int_at("items.size") == 0
  })
}
