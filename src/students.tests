import server/scenarios
import ./campus { appoint, log_in, open_campus, with_server }

with scenarios

test "her adviser records her grants, and she can read them but not change them" {
  with_server(() => {
    people = open_campus()
    granted = people.maya.get("/students/maya/grants")
    expect granted.int_at("extra_time.written") == 50
      and granted.int_at("extra_time.practical") == 0
    expect granted.text_at("reader") == "rita" and granted.text_at("tutor") == "tom"
    expect people.maya.put("/students/maya/grants", `{"rest_seconds":9000}`).status() == 403
    for outsider in [people.ivan, people.tom, appoint("other", "adviser"), log_in("registrar")] {
      expect outsider.put("/students/maya/grants", `{}`).status() == 404
      expect outsider.get("/students/maya/grants").status() == 404
    }
  })
}

test "grants that make no sense are refused" {
  with_server(() => {
    people = open_campus()
    for body in [
      `{"reader":"nobody"}`,
      `{"tutor":"maya"}`,
      `{"preparer":"pat"}`,
      `{"rest_seconds":-1}`,
      `{"gap_seconds":-1}`,
      `{"gap_seconds":86401}`,
      `{"extra_time":{"written":-10}}`,
      `{"extra_time":{"essay":50}}`,
      `{"reason":"She is blind."}`,
    ] {
      expect people.ada.put("/students/maya/grants", body).status() == 400
    }
  })
}

test "only she and her present adviser can read the reasons" {
  with_server(() => {
    (people, registrar) = (open_campus(), log_in("registrar"))
    path = "/students/maya/reasons"
    expect people.ada.put(path, `{"text":"Blind since birth."}`).status() == 204
    expect people.maya.put(path, `{"text":"None."}`).status() == 403
    for insider in [people.maya, people.ada] {
      expect insider.get(path).text_at("text") == "Blind since birth."
    }

    for outsider in [people.ivan, people.rita, people.pat, people.tom, registrar] {
      expect outsider.get(path).status() == 404
    }

    expect registrar.put("/people/ada/position", `{"position":"instructor"}`).status() == 204
    expect people.ada.get(path).status() == 404
  })
}
