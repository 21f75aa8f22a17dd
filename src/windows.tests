import json
import server/scenarios { Reply, move_clock, power_loss, start }
import ./campus { end_exam, enroll, open_campus, sections_for, sign_up, skip_to, step, with_server }
import ./finals { name_stand_in }
import ./sample_exams { enter, enter_exam, enter_quiz, enter_short_exam, exam_of, section }
import ./students

with scenarios

test "each person is told their own window, and it moves with her clock" {
  with_server(() => {
    people = open_campus()
    exam = enter_exam(people.ivan, "10:00:00")
    hers = enroll(people.ivan, exam, "maya")
    path = "/students/maya/windows"
    expect people.pat.get("/me").json_at("helps") == `["maya"]`
    expect people.pat.get(path).json_at("items.0.windows")
      == `[{"role":"preparer","person":"pat","opens_at":"2027-02-28T10:00:00.000Z",`
        + `"closes_at":"2027-03-01T11:45:00.000Z","is_open":true}]`
    expect people.rita.get(path).text_at("items.0.windows.0.closes_at")
      == "2027-03-01T11:25:00.000Z"
    expect people.ivan.get(hers).int_at("windows.size") == 4
    expect people.ben.get(path).status() == 404

    skip_to("10:10:00")
    expect step(people.maya, hers, "begin") == "working"
    expect people.pat.get(path)
      .text_at("items.0.windows.0.closes_at")
      .starts_with("2027-03-01T10:10:00")
    expect people.rita.get(path)
      .text_at("items.0.windows.0.closes_at")
      .starts_with("2027-03-01T11:35:00")
    expect people.tom.get(path).json_at("items.0.windows.0.opens_at") == "null"

    skip_to("11:00:00")
    expect step(people.maya, hers, "hand-in") == "finished"
    expect people.rita.get(path)
      .text_at("items.0.windows.0.closes_at")
      .starts_with("2027-03-01T11:00:00")
    expect people.tom.get(path).json_at("items.0.windows.0.opens_at") == "null"

    skip_to("11:30:00")
    _ = end_exam(people.ivan, exam)
    expect people.tom.get(path)
      .text_at("items.0.windows.0.opens_at")
      .starts_with("2027-03-01T11:30:00")
  })
}

test "her preparer has no window for an exam without diagrams" {
  with_server(() => {
    people = open_campus()
    paper = exam_of([section(:multiple_choice), section(:written), section(:practical)])
    _ = enroll(people.ivan, enter(people.ivan, paper), "maya")
    expect people.pat.get("/students/maya/windows").int_at("items.size") == 0
  })
}

// ## Finished sittings

test "a finished sitting keeps the reader and the preparer that it had, and access goes on as before" {
  with_server(() => {
    (people, sam) = (open_campus(), sign_up("sam"))
    (grants, listed) = ("/students/maya/grants", "/students/maya/windows")
    expect people.ada.put(grants, `{"reader":"rita","preparer":"pat","preparation_seconds":600}`)
        .status()
      == 200
    (exam, physics) =
      (enter_short_exam(people.ivan), enter_quiz(people.ivan, "2027-03-02T09:00:00Z"))
    (hers, next) = (enroll(people.ivan, exam, "maya"), enroll(people.ivan, physics, "maya"))
    expect step(people.maya, hers, "begin") == "working"
    handed_in = people.maya.post("{hers}/hand-in", "")
    expect [1, 2].map(i => handed_in.text_at("windows.{i}.person")) == ["rita", "pat"]

    expect people.ada.put(grants, `{"reader":"sam","tutor":"tom"}`).status() == 200
    for _ in 0..2 {
      shown = people.ada.get(hers)
      for i in 0..3 {
        expect shown.json_at("windows.{i}") == handed_in.json_at("windows.{i}")
      }

      expect shown.text_at("windows.3.role") == "tutor"
        and shown.text_at("windows.3.person") == "tom"
      expect shown.text_at("grants.reader") == "sam"
      expect people.ada.get(next).text_at("windows.1.person") == "sam"
      expect sam.get(listed).int_at("items.size") == 1
      expect "/exams/{sam.get(listed).text_at("items.0.exam")}" == physics

      expect sam.get(hers).status() == 200 and sections_for(sam, exam) == 0
      for former in [people.rita, people.pat] {
        expect former.get(hers).status() == 404 and former.get(listed).status() == 404
        expect former.post("{exam}/questions", "").status() == 404
      }

      power_loss()
      start([])
    }
  })
}

type Helper = rita | pat | tom
type Hours = Int where 1 <= it <= 48
data Terms { reader: Helper?, preparer: Helper?, preparation: Hours, tutor: Helper? }
type Changes = List<Terms> where 1 <= it.size <= 3

fn Terms.body(self) -> Text {
  json.encode(students.NamedGrants {
    reader: @reader.map(it => it.name),
    preparer: @preparer.map(it => it.name),
    preparation_seconds: @preparation * 3_600,
    tutor: @tutor.map(it => it.name),
  })
}

fn windows_in(reply: Reply) -> List<Window> { json.decode<List<Window>>(reply.json_at("windows")) }

test "whatever she's granted later, a finished sitting and the lists show the helpers that it had" (
  first: Terms,
  stand_in: Helper?,
  has_diagrams: Bool,
  is_closed: Bool,
  changes: Changes,
) {
  with_server(() => {
    people = open_campus()
    grants = "/students/maya/grants"
    expect people.ada.put(grants, Terms { ..first, tutor: none }.body()).status() == 200
    exam = if has_diagrams { enter_short_exam(people.ivan) } else { enter_quiz(people.ivan) }
    hers = enroll(people.ivan, exam, "maya")
    expect step(people.maya, hers, "begin") == "working"
    if stand_in is some(it) {
      expect name_stand_in(people.ada, hers, it.name).status() == 200
    }

    if is_closed { move_clock(1h) }
    (client, name) = if is_closed { (people.ivan, "close") } else { (people.maya, "hand-in") }
    at_finish = windows_in(client.post("{hers}/{name}", ""))
    helpers = [stand_in else first.reader, if has_diagrams { first.preparer } else { none }]
    expect at_finish[1..].map(it => it.person) == helpers.filter_map(it => it).map(it => "{it}")

    for terms in changes {
      expect people.ada.put(grants, terms.body()).status() == 200
      var expected = copy at_finish
      if terms.tutor is some(tutor) {
        expected.push(Window {
          role: :tutor,
          person: tutor.name,
          opens_at: none,
          closes_at: none,
          is_open: false,
        })
      }

      expect windows_in(people.maya.get(hers)) == expected
      for helper in Helper.all {
        listed = [people.rita, people.pat, people.tom][Int(helper)].get("/students/maya/windows")
        own = expected.filter(it => it.person == helper.name)
        if not [terms.reader, terms.preparer, terms.tutor].has(helper) {
          expect listed.status() == 404
        } else if own.is_empty() {
          expect listed.json_at("items") == "[]"
        } else {
          expect listed.json_at("items.0.windows") == json.encode(own)
        }
      }
    }
  })
}
