# Exam access with accommodations

An HTTP service that turns a student's approved accommodations into timed exam access for her and
her helpers, and keeps her tutor out until the exam has ended. SPEC.md is the brief. NOTES.md has
the rules, and the choices made where the brief is silent.

## Running it

    stet build
    REGISTRAR_NAME=registrar REGISTRAR_PASSWORD='a long password' tmp/main

It listens on 127.0.0.1:8080 and keeps its data in data/. `HOST`, `PORT` and `DATA` change those.
The registrar is the first account, and appoints the staff. In another shell:

```sh
url=http://127.0.0.1:8080
field() { sed "s/.*\"$1\":\"\([^\"]*\)\".*/\1/"; }
enter() { curl -s $url/$1 --json "{\"name\":\"$2\",\"password\":\"a long password\"}" | field token; }
as() { curl -s -w '\n' -H "Authorization: Bearer $1" -X $2 $url$3 --json "${4:-{\}}"; }

registrar=$(enter login registrar)
maya=$(enter join maya) ada=$(enter join ada) ivan=$(enter join ivan)
rita=$(enter join rita) pat=$(enter join pat) tom=$(enter join tom)
as $registrar PUT /people/ada/position '{"position":"adviser"}'
as $registrar PUT /people/ivan/position '{"position":"instructor"}'
as $registrar PUT /students/maya/adviser '{"adviser":"ada"}'

as $ada PUT /students/maya/grants '{"extra_time":{"written":50,"diagram":100},"rest_seconds":1200,
  "reader":"rita","preparer":"pat","preparation_seconds":86400,"tutor":"tom"}'
exam=/exams/$(as $ivan POST /exams '{"title":"Chemistry","starts_at":"'$(date -u +%FT%TZ)'","sections":[
  {"kind":"written","seconds":1800,"questions":["Explain a buffer."]},
  {"kind":"diagram","seconds":600,"questions":["Name this ring."]}]}' | field id)
as $ivan PUT $exam/sittings/maya            # "working_seconds":3900

other=/exams/$(as $ivan POST /exams '{"title":"Physics","starts_at":"'$(date -u +%FT%TZ)'","sections":[
  {"kind":"written","seconds":1800,"questions":["Define inertia."]}]}' | field id)
as $ivan PUT $other/sittings/maya
as $ada GET /collisions                     # both sittings
from_now='{"from":"'$(date -u +%FT%TZ)'","until":"2099-01-01T00:00:00Z"}'
as $ivan PUT $other/leeway "$from_now"
as $ada POST $other/sittings/maya/book '{"periods":['$from_now'],
  "memo":"Dialysis in the morning"}'        # starts in 85 minutes, and has the memo
as $ivan GET $other/sittings/maya           # "memo":null

as $pat POST $exam/questions                # just the diagram
as $maya POST $exam/sittings/maya/begin
as $rita POST $exam/questions               # both sections
as $maya POST $exam/sittings/maya/break     # "phase":"resting"
as $maya POST $exam/sittings/maya/resume    # a later "deadline"
as $tom POST $exam/questions                # "error":"outside_window"
as $ivan POST $exam/end                     # "error":"not_finished"
as $maya POST $exam/sittings/maya/hand-in
as $tom POST $exam/questions                # still "outside_window"
as $ivan POST $exam/end                     # "ended_at" is now
as $tom POST $exam/questions                # both sections
```

## Routes

Bodies are JSON, times are RFC 3339, and people are given by name. A list takes `?limit=` and
`?from=`, and returns `items` and `next`. A write that repeats an `idempotency-key` header is done
once. `SITTING` stands for `/exams/:exam/sittings/:student`.

| Route | Who | What |
|-|-|-|
| `POST /join`, `/login`, `/logout` | anyone | `name` and `password` get a bearer `token` |
| `GET /me` | anyone signed in | Their position, their adviser and whom they help |
| `PUT /people/:name/position` | registrar | `position`: `instructor`, `adviser` or `member` |
| `PUT /students/:student/adviser` | registrar | `adviser` |
| `PUT`, `GET /students/:student/grants` | her adviser; she may read | All of her grants, as above. `gap_seconds` is the time that she needs between her own exams |
| `PUT`, `GET /students/:student/reasons` | her adviser; she may read | `text` |
| `POST`, `GET /exams`, `GET /exams/:exam` | instructor | Their exams. The registrar's list has every exam. A section's `kind` is `multiple_choice`, `written`, `calculation`, `diagram` or `practical` |
| `POST /exams/:exam/end` | instructor | Says that nobody is left to sit it, and sets its `ended_at`. Tutors then get the questions, and enrolling gets 409 `exam_ended`. It gets 409 `not_finished` while any sitting is unfinished |
| `PUT /exams/:exam/leeway` | instructor | `from` and `until`, the earliest and latest start that an adviser may book |
| `PUT`, `DELETE SITTING` | instructor | Enrolls, moves or withdraws her. `starts_at` is the exam's if it's left out |
| `GET SITTING` | she, her reader and adviser, instructor | Phase, deadline, time left, stops, everyone's `windows`, `collisions`, `leeway` and grants. Only she and her adviser get its `memo`, which is null for the rest |
| `GET /exams/:exam/sittings` | instructor | The same for each candidate |
| `GET /students/:student/sittings` | she, her adviser | The same for each of her exams |
| `GET /collisions` | adviser | The same for each of their students' sittings that has a collision |
| `POST SITTING/book` | her adviser | Moves her to the start nearest the exam's that has no collision, and fits her work and rest in one of the `periods`, each a `from` and an `until`. A `memo` of up to 500 bytes replaces the sitting's, and an empty one removes it. It gets 409 `already_begun`, `no_leeway` or `no_free_time` |
| `PUT`, `DELETE SITTING/reader` | her adviser | Names a stand-in `reader` for this sitting alone, or goes back to her usual one. It gets 409 `finished` once she has |
| `GET /students/:student/windows` | she, her helpers | The caller's own window in each of her exams |
| `POST SITTING/begin`, `/break`, `/hand-in` | she | Starts her clock, stops it for a rest, or finishes |
| `POST SITTING/failures` | her reader and adviser, instructor | `from` (or now) and `until` (or until resumed) |
| `POST SITTING/resume` | she; instructor after a failure | Starts her clock again. The instructor's ends just the failure, and not her break |
| `POST SITTING/close` | instructor | Finishes a sitting whose time has run out |
| `POST /exams/:exam/questions` | instructor, or whoever's window is open | The questions. It records that they've been seen |
| `POST`, `GET /students/:student/notes` | she, her tutor; those she shares with may read | `text` |
| `GET /students/:student/shares`, `PUT`, `DELETE …/shares/:name` | she | Who else may read her notes |

A sitting's `phase` is `scheduled`, `ready` or `missed` before she begins, and then `working`,
`resting`, `interrupted`, `out_of_time` or `finished`. A step in the wrong phase gets 409, with the
phase as its `error`.

## What's proved

The proofs take the library's sign-in and storage on trust. They go by the machine's clock, and
don't cover its being set back. What's said of the saved data is proved for every route, and most of
it is also checked on every change. The rest is proved of the functions that the handlers call. The
numbers are those of the rules in NOTES.md.

- **Her time (1).** Her clock starts when she begins, with her rest and each section lengthened by
  the percentage for its kind, rounded up. It runs out exactly when she has had all of that outside
  every recorded stop, however they overlap. Her rest is used only by breaks that no failure covers.
  A break that she doesn't end lasts for just the rest that she has left, even if a failure gives
  some back. A failure is left out in full, and so is her wait if it's recorded after the deadline.
  No change drops a stop, or charges her for time that was left out. Nobody else can begin her
  sitting, change its allowance, start a break, or end a break or the sitting while she has time
  left. She can begin, rest, resume and hand in whenever the phase allows it, unless her rest is
  used up or she's in another exam. Passing on the grants and the times that a request gives is only
  tested.
- **Her tutor (2, 8).** A candidate's tutor is sent the questions only once the exam has ended,
  whatever other role they have, and then gets them all. Only its instructor or the registrar ends
  it, and they can exactly when everyone enrolled has finished. After that nobody can be enrolled,
  no sitting reopens, and the moment that it ended never changes. Nobody is enrolled in an exam that
  she or her tutor has seen. While she's enrolled and hasn't finished, nobody who has seen it
  becomes her tutor, and the tutor that she has doesn't come to see it. No other tutor is refused
  for having seen an exam.
- **Everyone else (3)** gets the questions exactly within their window. The exam's instructor gets
  every section, and so do a candidate and her reader while her clock runs. Her preparer gets all the
  diagram sections and no others, from the granted time until she begins or has missed it. Nobody
  enrolls themselves or moves their own start. That the paper is saved as it was entered, and is put
  into the reply whole, is only tested.
- **Her notes (4)** can't be read or written by anyone else who has seen an exam that she hasn't
  finished. Entering an exam or getting any of its questions counts as seeing it, and that's never
  forgotten. Withdrawing her doesn't open the notes until the exam has ended, and then it does.
  Otherwise she and her tutor can read and write them, and those she shares them with can read them,
  if she has an adviser.
- **What's held back (4, 9).** A note is saved with its true author and time, and the exams that she
  had begun and not finished, and it never changes. One of her own is held back from everyone else
  exactly while one of those exams has yet to end. Someone else's is held back exactly when they
  wrote it after seeing an exam that she has yet to finish. That the list leaves no other note out
  is only tested.
- **Her reasons (5)** can be read by her, and by her adviser if they've set no exam that she's in.
  To anyone else, asking for them gets the same reply whether or not she has any. Outside
  src/state.stet, no other function can read that table. Nobody who is or was her adviser is the
  instructor of an exam that she's in, whichever would come first. The proof says nothing of how
  long a reply takes.
- **Her grants (6)** and her reasons are changed only by her adviser.
- **Collisions (7).** Two of her clocks never run at once. Every moment for which she may need two
  exams, with her gap after each, is listed as a collision, with the other exam, and no exam is
  named wrongly. So is every moment for which the sitting's reader may be needed elsewhere. That
  none of the reader's is listed wrongly is only tested, and so is which sittings are in an
  adviser's list.
- **Bookings (10).** A booked start is within the leeway, which only the exam's instructor or the
  registrar sets. Nobody is then needed both in that sitting and in another, as a student or a
  reader, and no other sitting changes. The start meets every condition in NOTES.md, and none that
  does is nearer to the exam's, or as near and later. If there's such a start, it's found. Apart
  from the instructor and the registrar, only her adviser moves her by any route, and only within
  the leeway. Two bookings at once rest on the store's making one change at a time, and are tested.
- **Stand-ins (11).** Only her adviser names or removes one, and not after she has finished, though
  he goes if she's withdrawn. While she has one, he is that sitting's reader in all that's said
  above. Being her usual reader then gets nobody its questions, or lets them see or act on it. That
  it's left out of the usual reader's list of windows is only tested.
- **Memos (5, 12, 13).** Whatever memo is saved or sent, a booking gives her the same start, or is
  refused either way. A refused booking changes nothing. One that succeeds saves its memo as it was
  given, removes the old one if it's empty, or keeps that if there's none, and changes no other
  sitting's. Only her adviser writes, replaces or removes a memo by any route, except that it goes
  when she's withdrawn. A sitting shows it to her, and to her adviser if they've set no exam that
  she's in. To anyone else, every sitting looks the same whether or not she has any memos. Outside
  src/state.stet, no other function can read that table. That her adviser's other routes leave a
  memo alone is only tested.

None of this keeps out a registrar who appoints themselves as her adviser, or enrolls a second
account, or an instructor who ends an exam before the whole class is enrolled. The rules cover
changes made since they were added. Earlier data has no record of past withdrawals or former
advisers, and may have a candidate whose tutor had seen the exam. An earlier note of hers is held
back if its time falls within a sitting, even at its first or last millisecond.

## What's only tested or checked

- Tested: that each handler passes on the right caller and inputs and sends what it's given, the
  times shown for each window, and the rest of who may use each route. The clock is compared with a
  model that counts second by second, and her notes with one that follows two exams. A booking is
  compared with a search that tries every second. Other tests crash the server, race its callers,
  start it on an earlier version's data, and search every route for leaks of her reasons, her memos,
  her notes and the questions.
- Checked on every change: the quotas, and that nobody holds conflicting roles in an exam. Those
  checks can refuse a request that the claims above allow, such as her 201st break or one person's
  101st failure.
