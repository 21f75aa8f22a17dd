# Exam access with accommodations

An HTTP service that turns a student's approved accommodations into timed exam access for her and
her helpers, and keeps her tutor out until the exam is over. SPEC.md is the brief. NOTES.md has the
rules, and the choices made where the brief is silent.

## Running it

    stet build
    REGISTRAR_NAME=registrar REGISTRAR_PASSWORD='a long password' tmp/main

It listens on 127.0.0.1:8080 and keeps its data in data/. `HOST`, `PORT` and `DATA` change those.
The registrar is the first account, and appoints the staff. In another shell:

```sh
url=http://127.0.0.1:8080
field() { sed "s/.*\"$1\":\"\([^\"]*\)\".*/\1/"; }
enter() { curl -s $url/$1 --json "{\"name\":\"$2\",\"password\":\"a long password\"}" | field token; }
as() { curl -s -w '\n' -H "Authorization: Bearer $1" -X $2 $url$3 --json "${4:-{\}}"; }

registrar=$(enter login registrar)
maya=$(enter join maya) ada=$(enter join ada) ivan=$(enter join ivan)
rita=$(enter join rita) pat=$(enter join pat) tom=$(enter join tom)
as $registrar PUT /people/ada/position '{"position":"adviser"}'
as $registrar PUT /people/ivan/position '{"position":"instructor"}'
as $registrar PUT /students/maya/adviser '{"adviser":"ada"}'

as $ada PUT /students/maya/grants '{"extra_time":{"written":50,"diagram":100},"rest_seconds":1200,
  "reader":"rita","preparer":"pat","preparation_seconds":86400,"tutor":"tom"}'
exam=/exams/$(as $ivan POST /exams '{"title":"Chemistry","starts_at":"'$(date -u +%FT%TZ)'","sections":[
  {"kind":"written","seconds":1800,"questions":["Explain a buffer."]},
  {"kind":"diagram","seconds":600,"questions":["Name this ring."]}]}' | field id)
as $ivan PUT $exam/sittings/maya            # "working_seconds":3900

as $pat POST $exam/questions                # just the diagram
as $maya POST $exam/sittings/maya/begin
as $rita POST $exam/questions               # both sections
as $maya POST $exam/sittings/maya/break     # "phase":"resting"
as $maya POST $exam/sittings/maya/resume    # a later "deadline"
as $tom POST $exam/questions                # "error":"outside_window"
as $maya POST $exam/sittings/maya/hand-in
as $tom POST $exam/questions                # both sections
```

## Routes

Bodies are JSON, times are RFC 3339, and people are given by name. A list takes `?limit=` and
`?from=`, and returns `items` and `next`. A write that repeats an `idempotency-key` header is done
once. `SITTING` stands for `/exams/:exam/sittings/:student`.

| Route | Who | What |
|-|-|-|
| `POST /join`, `/login`, `/logout` | anyone | `name` and `password` get a bearer `token` |
| `GET /me` | anyone signed in | Their position, their adviser and whom they help |
| `PUT /people/:name/position` | registrar | `position`: `instructor`, `adviser` or `member` |
| `PUT /students/:student/adviser` | registrar | `adviser` |
| `PUT`, `GET /students/:student/grants` | her adviser; she may read | All of her grants, as above |
| `PUT`, `GET /students/:student/reasons` | her adviser; she may read | `text` |
| `POST`, `GET /exams`, `GET /exams/:exam` | instructor | Their exams. A section's `kind` is `multiple_choice`, `written`, `calculation`, `diagram` or `practical` |
| `PUT`, `DELETE SITTING` | instructor | Enrolls, moves or withdraws her. `starts_at` is the exam's if it's left out |
| `GET SITTING` | she, her reader and adviser, instructor | Phase, deadline, time left, stops, everyone's `windows`, `collisions` and grants |
| `GET /exams/:exam/sittings` | instructor | The same for each candidate |
| `GET /students/:student/sittings` | she, her adviser | The same for each of her exams |
| `GET /students/:student/windows` | she, her helpers | The caller's own window in each of her exams |
| `POST SITTING/begin`, `/break`, `/hand-in` | she | Starts her clock, stops it for a rest, or finishes |
| `POST SITTING/failures` | her reader and adviser, instructor | `from` (or now) and `until` (or until resumed) |
| `POST SITTING/resume` | she; instructor after a failure | Starts her clock again |
| `POST SITTING/close` | instructor | Finishes a sitting whose time has run out |
| `POST /exams/:exam/questions` | instructor, or whoever's window is open | The questions. It records that they've been seen |
| `POST`, `GET /students/:student/notes` | she, her tutor; those she shares with may read | `text` |
| `GET /students/:student/shares`, `PUT`, `DELETE …/shares/:name` | she | Who else may read her notes |

A sitting's `phase` is `scheduled`, `ready` or `missed` before she begins, and then `working`,
`resting`, `interrupted`, `out_of_time` or `finished`. A step in the wrong phase gets 409, with the
phase as its `error`.

## What's proved

The proofs take the library's sign-in and storage on trust, and go by the machine's clock.

- **Her time.** Her clock runs out exactly when she has had her whole allowance outside every
  recorded stop, however they overlap. A failure is left out in full, and so is her wait if it's
  recorded after the deadline. Nobody else can begin her sitting, change its allowance once it has
  begun, or finish it while she has time left. Each section is lengthened by its percentage, rounded
  up. Picking that percentage, starting her clock with the total, passing on the times that a request
  gives, and how much rest she has left, are only tested.
- **Her tutor** gets the questions only when every candidate has finished, whatever other role they
  have. After that nobody can be enrolled, and no sitting reopens.
- **Everyone else** but the exam's instructor gets them only as a candidate or her reader while her
  clock runs, or as her preparer, who gets just the diagrams, from the granted time until she
  begins. She and her reader aren't refused while her clock runs, unless they tutor a candidate.
- **Her notes** can't be read or written by anyone else who is recorded as having seen an exam that
  she hasn't finished. Getting any questions makes that record, and it's never removed. That the
  instructor is recorded on entering the exam is only tested.
- **Her reasons** can be read only by her and her adviser, and never by another person who is an
  instructor. Only her adviser changes them or her grants.

## What's only tested or checked

- Tested: finding collisions, that two of her clocks never run at once, the times shown for each
  window, and who may use each route. The clock is compared with a model that counts second by
  second. Other tests crash the server, race its callers, and search every route for leaks.
- Checked on every change: the quotas, and that nobody holds conflicting roles in an exam.
