# Exam access with accommodations

This is an HTTP service for a school whose students have approved accommodations, such as extra
time, rest breaks or someone who reads the paper aloud. It gives each student and her helpers the
questions at just the right times, runs her exam clock, and keeps her tutor out until the exam has
ended. It doesn't collect her answers.

SPEC.md is the owner's brief. NOTES.md has the rules that must always hold, and the smaller rules
that aren't given here.

## The people

In this project, "she" is always the student. The names are those in the examples and the tests.

- **The student** (Maya) sits exams. Her place in one exam is a *sitting*, which has its own start
  and its own clock. While she's enrolled in an exam, she's one of its *candidates*.
- **Her adviser** (Ada) records her accommodations, which are called her *grants*, and the private
  *reasons* for them.
- **An instructor** (Ivan) enters an exam, enrolls its students, and says when it has ended.
- **Her reader** (Rita) reads the questions to her while she sits. Her adviser can name a *stand-in*
  to read in one sitting instead.
- **Her preparer** (Pat) gets the diagram sections early, to make tactile versions of them.
- **Her tutor** (Tom) coaches her, and keeps tutoring *notes* with her.
- **The registrar** is the first account, and appoints the advisers and instructors.

Her reader, her stand-ins, her preparer and her tutor are her *helpers*. The time in which someone
may have an exam's questions is their *window*.

## Running it

    stet build
    REGISTRAR_NAME=registrar REGISTRAR_PASSWORD='a long password' tmp/main

The server listens on 127.0.0.1:8080 and keeps its data in data/. You can change those with `HOST`,
`PORT` and `DATA`. `REGISTRAR_PASSWORD` only sets the registrar's first password, and after that
they change it by `POST /password`.

### Sitting an exam

Run this in another shell, against a server that has no data yet. It needs curl 7.82 or later. Each
comment at the end of a line says what to look for in the reply.

```sh
url=http://127.0.0.1:8080
field() { sed "s/.*\"$1\":\"\([^\"]*\)\".*/\1/"; }
enter() { curl -s $url/$1 --json "{\"name\":\"$2\",\"password\":\"a long password\"}" | field token; }
as() { curl -s -w '\n' -H "Authorization: Bearer $1" -X $2 $url$3 --json "${4:-"{}"}"; }

# Everyone signs up, and the registrar appoints the staff.
registrar=$(enter login registrar)
maya=$(enter join maya) ada=$(enter join ada) ivan=$(enter join ivan)
rita=$(enter join rita) pat=$(enter join pat) tom=$(enter join tom)
as $registrar PUT /people/ada/position '{"position":"adviser"}'
as $registrar PUT /people/ivan/position '{"position":"instructor"}'
as $registrar PUT /students/maya/adviser '{"adviser":"ada"}'

# Ada grants Maya 50% more time for writing, 100% more for diagrams, some rest and three helpers.
as $ada PUT /students/maya/grants '{"extra_time":{"written":50,"diagram":100},"rest_seconds":1200,
  "reader":"rita","preparer":"pat","preparation_seconds":86400,"tutor":"tom"}'

# Ivan enters an exam of 40 minutes that starts now, and enrolls her.
exam=/exams/$(as $ivan POST /exams '{"title":"Chemistry","starts_at":"'$(date -u +%FT%TZ)'","sections":[
  {"kind":"written","seconds":1800,"questions":["Explain a buffer."]},
  {"kind":"diagram","seconds":600,"questions":["Name this ring."]}]}' | field id)
as $ivan PUT $exam/sittings/maya            # "working_seconds":3900

# Pat prepares the diagram, and Maya sits the exam with Rita.
as $pat POST $exam/questions                # just the diagram
as $maya POST $exam/sittings/maya/begin     # "phase":"working"
as $rita POST $exam/questions               # both sections
as $maya POST $exam/sittings/maya/break     # "phase":"resting"
as $maya POST $exam/sittings/maya/resume    # a later "deadline"
as $maya POST $exam/sittings/maya/hand-in   # "phase":"finished"

# Tom gets the questions only once Ivan has ended the exam.
as $tom POST $exam/questions                # "error":"outside_window"
as $ivan POST $exam/end                     # "ended_at" is now
as $tom POST $exam/questions                # both sections
```

### Clearing a collision

Extra time can make two sittings need her, or her reader, at once. That's a *collision*. Her grants
can also ask for a *gap* between her own exams, and each then counts as that much longer. If the
instructor gives an exam *leeway*, her adviser can *book* her another start, and can keep a private
*memo* of why. Run this in the same shell as the first example.

```sh
now=$(date -u +%FT%TZ)
quiz() { echo /exams/$(as $ivan POST /exams '{"title":"'$1'","starts_at":"'$now'","sections":[
  {"kind":"written","seconds":1800,"questions":["Define inertia."]}]}' | field id); }
physics=$(quiz Physics) optics=$(quiz Optics)
as $ivan PUT $physics/sittings/maya
as $ivan PUT $optics/sittings/maya
as $ada GET /collisions                     # both sittings

from_now='{"from":"'$now'","until":"2099-01-01T00:00:00Z"}'
as $ivan PUT $optics/leeway "$from_now"
as $ada POST $optics/sittings/maya/book '{"periods":['$from_now'],
  "memo":"Dialysis in the morning"}'        # starts in 65 minutes, and has the memo
as $ivan GET $optics/sittings/maya          # "memo":null
```

### Replacing a registrar

1. Start the server again with a `REGISTRAR_NAME` that no account has, and a `REGISTRAR_PASSWORD`.
   That adds a second registrar.
2. Log in as the new one, and send `PUT /people/:name/position` with `{"position":"member"}` for the
   old one. They stop being a registrar at once, and starting with their name again doesn't undo it.

Positions and advisers that the old one gave out stay as they are.

## Routes

Bodies are JSON, times are RFC 3339, and people are given by name. A list takes `?limit=` and
`?from=`, and returns `items` and `next`. A write that repeats an `idempotency-key` header is done
once. `SITTING` stands for `/exams/:exam/sittings/:student`.

In this table, "instructor" means the exam's own. The registrar may do all that they may, except
enter an exam or get its questions.

| Route | Who | What |
|-|-|-|
| `POST /join`, `/login`, `/logout` | anyone | `name` and `password` get a bearer `token` |
| `POST /password` | anyone signed in | `old_password` and `new_password` get a new `token`, and all their earlier ones then get 401. A wrong old password gets 403 `bad_password` |
| `GET /me` | anyone signed in | Their position, their adviser and whom they help |
| `PUT /people/:name/position` | registrar | `position`: `instructor`, `adviser` or `member`. Another registrar who is made a `member` stops being one |
| `PUT /students/:student/adviser` | registrar | `adviser` |
| `PUT`, `GET /students/:student/grants` | her adviser; she may read | All of her grants, as in the first example. `gap_seconds` is the time that she needs between her own exams |
| `PUT`, `GET /students/:student/reasons` | her adviser; she may read | `text` |
| `POST`, `GET /exams`, `GET /exams/:exam` | instructor | Their exams. The registrar's list has every exam. A section's `kind` is `multiple_choice`, `written`, `calculation`, `diagram` or `practical` |
| `POST /exams/:exam/end` | instructor | Says that nobody is left to sit it, and sets its `ended_at`. Tutors then get the questions, and enrolling gets 409 `exam_ended`. It gets 409 `not_finished` while any sitting is unfinished |
| `PUT /exams/:exam/leeway` | instructor | `from` and `until`, the earliest and latest start that an adviser may book |
| `PUT`, `DELETE SITTING` | instructor | Enrolls, moves or withdraws her. If `starts_at` is left out or null, she keeps her start, or gets the exam's if she's new |
| `GET SITTING` | she, her reader and adviser, instructor | Phase, deadline, time left, stops, everyone's `windows`, `collisions`, `leeway` and grants. Only she and her adviser get its `memo`, which is null for the rest |
| `GET /exams/:exam/sittings` | instructor | The same for each candidate |
| `GET /students/:student/sittings` | she, her adviser | The same for each of her exams |
| `GET /collisions` | adviser | The same for each of their students' sittings that has a collision |
| `POST SITTING/book` | her adviser | Moves her to the start nearest the exam's that has no collision, and fits her work and rest in one of the `periods`, each a `from` and an `until`. A `memo` of up to 500 bytes replaces the sitting's, and an empty one removes it. It gets 409 `already_begun`, `no_leeway` or `no_free_time` |
| `PUT`, `DELETE SITTING/reader` | her adviser | Names a stand-in `reader` for this sitting alone, or goes back to her usual one. It gets 409 `finished` once she has |
| `GET /students/:student/windows` | she, her helpers | The caller's own window in each of her exams |
| `POST SITTING/begin`, `/break`, `/hand-in` | she | Starts her clock, stops it for a rest, or finishes |
| `POST SITTING/failures` | her reader and adviser, instructor | `from` (or now) and `until` (or until resumed) |
| `POST SITTING/resume` | she; instructor after a failure | Starts her clock again. The instructor's ends just the failure, and not her break |
| `POST SITTING/close` | instructor | Finishes a sitting whose time has run out |
| `POST /exams/:exam/questions` | instructor, or whoever's window is open | The questions. It records that they've been seen |
| `POST`, `GET /students/:student/notes` | she, her tutor; those she shares with may read | `text` |
| `GET /students/:student/shares`, `PUT`, `DELETE …/shares/:name` | she | Who else may read her notes |

A sitting's `phase` is `scheduled`, `ready` or `missed` before she begins, and then `working`,
`resting`, `interrupted`, `out_of_time` or `finished`. A step in the wrong phase gets 409, with the
phase as its `error`.

## What's proved

Everything in this section is proved, within the limits in "Where the proofs stop". What's said of
the saved data is proved for every route, and most of it is also checked on every change. The rest
is proved of the functions that the routes call. The numbers are those of the rules in NOTES.md.

### Her time (1)

- Her clock starts when she begins, with the working time and rest that she's granted at that
  moment. Each section is lengthened by the percentage for its kind, rounded up.
- Her time runs out exactly when the clock has run that long, leaving out breaks and recorded
  failures, however they overlap. If a failure is recorded after her deadline, her wait is left out
  too. Time that was left out is never charged to her later.
- A break uses no rest while a failure covers it. Unless she ends it, it lasts for just the rest
  that she has left.
- She can begin, rest, resume and hand in whenever the phase allows it, unless her rest is used up
  or she's in another exam.
- Nobody else can begin her sitting, change the time that it began with, or start a break. While she
  has time left, nobody else can end a break or the sitting. But staff can end a failure, and her
  clock then runs even if she isn't there.

### Who gets the questions (2, 3)

- A candidate's tutor is sent the questions only once the exam has ended, whatever other role they
  have, and then gets them all.
- Only its instructor or the registrar ends an exam, and they can exactly when everyone enrolled has
  finished. After that nobody can be enrolled, no sitting reopens, and the moment that it ended
  never changes.
- Everyone else gets the questions exactly within their window. The exam's instructor gets every
  section, for as long as they're an instructor. So do a candidate and her reader while her clock
  runs. Her preparer gets just the diagram sections, from the granted time until she begins or has
  missed the sitting.
- Nobody enrolls themselves or moves their own start.

### Who has seen an exam (4)

- Setting an exam, getting any of its questions or beginning it counts as seeing it. So does being a
  sitting's reader at any moment from its beginning until it's finished. That's never forgotten.
- She can't be enrolled in an exam that she or her tutor has already seen.
- While she's enrolled and hasn't finished, nobody who has seen the exam becomes her tutor. No other
  tutor is refused for having seen an exam.
- Nor does her tutor come to see it in that time. That rests on the check on roles, which is proved
  to refuse every change that would have her tutor sit the exam or read in it.

### Her notes (4, 8)

- She has notes only if she has an adviser. She and her tutor can read and write them, and those she
  shares them with can read them.
- Anyone but her who has seen an exam of hers is shut out until she has finished it. If she's
  withdrawn, they're shut out until it has ended.
- A note has its true author and time, and never changes.
- A note that she writes between beginning a sitting and finishing it is hidden from everyone else
  until that exam has ended. One that someone else wrote after seeing an exam is hidden from
  everyone while she has yet to finish that exam. No other note is held back, not even one that she
  writes just after handing in.

### Her grants, reasons and memos (5, 6)

- Only her adviser changes her grants, her reasons or a memo, except that a memo goes when she's
  withdrawn.
- Her reasons can be read only by her, and by her adviser if they've set no exam that she's in.
  Anyone else who asks gets the same reply whether or not she has any.
- A sitting shows its memo to those who may read her reasons. To anyone else it looks the same with
  or without one.
- No code outside src/state.stet and its parts in src/state/ can reach her reasons or memos, except
  through the two functions that these proofs are about.
- Nobody who is or was her adviser is the instructor of an exam that she's in, whichever would come
  first.

### Collisions (7)

- Two of her clocks never run at once.
- Every overlap between two of her exams, with her gap after each, is listed with the other exam,
  and no exam is named wrongly. Every overlap with another sitting that needs her reader is listed
  too. This assumes that she works as soon as she can and takes all her rest, so a late start or a
  failure can make a new overlap.
- Her gap also runs from when she handed in or ran out of time, whichever came first.
- A sitting that's missed, out of time or finished shows no collision itself, and a missed one has
  no gap after it.

### Bookings and enrolling again (9, 11)

- A booked start is within the leeway, which only the exam's instructor or the registrar sets. Apart
  from those two, only her adviser moves her, and only within the leeway.
- At that moment the start gives no student or reader a collision, and no other sitting changes. It
  leaves her whole gap after every exam that she has already sat.
- Of the starts that fit a period and meet every other condition here and in NOTES.md, she gets the
  nearest to the exam's, or the later of two as near. If there's such a start, it's found.
- A memo never changes which start she's booked for, or whether there is one.
- A refused booking changes nothing. One that succeeds saves the memo as it was sent, for that
  sitting alone. An empty memo removes the old one, and sending none keeps it.
- Enrolling her again changes nothing in her sitting but its start, and that only if one is sent.

### Stand-ins and finished sittings (6, 10)

- Only her adviser names or removes a stand-in, and not after she has finished, though he goes if
  she's withdrawn.
- While she has one, he is that sitting's reader in all that's said above. Her usual reader then
  can't get its questions, see it or act on it, except in another role.
- A sitting is saved with the reader and preparer that it has as she finishes, and never changes
  afterward. No later grants change their windows, or add one.

## What's checked on every change

The server refuses any change that would break one of these. They're tested too, but aren't proved,
apart from what's said above about her tutor.

- Nobody holds conflicting roles in an exam, such as tutoring one candidate and reading for another.
  Sitting, reading and preparing count only until that sitting is finished.
- The quotas in NOTES.md on students, sittings, helpers, notes, breaks and failures are kept.

These checks can refuse a request that the proofs above allow, such as her 201st break or one
person's 101st failure.

## What's only tested

- **Routes.** Each route gives the proved functions the right caller and inputs, and sends back
  their answer. The rest of who may use each route is only tested too, such as keeping outsiders
  from seeing her grants or a sitting, withdrawing her, or recording a failure.
- **Accounts.** A password can be changed, and a registrar stays one until another dismisses them.
- **The questions.** A paper is saved as it was entered. Nobody counts as having seen an exam except
  in the ways given above.
- **Windows.** The times shown for each window are right. A sitting that has a stand-in is left out
  of the usual reader's list of windows. A finished sitting shows the windows that it had as she
  finished, and the lists go by those.
- **Her notes.** The list shows every note that isn't held back.
- **Memos.** Her adviser's other routes leave a memo alone.
- **Collisions.** No reader's overlap is listed wrongly, and an adviser's list has the right
  sittings.
- **Bookings.** Two bookings at once don't collide. That rests on the store's making one change at a
  time.

Several tests compare the program with a slow, plain model. Those cover the clock, second by second;
her notes, through two exams; who was in the room; who stays a registrar; and bookings, by trying
every second. Others crash the server, race its callers, and start it on an earlier version's data.
They also search every route for leaks of her reasons, her memos, her notes and the questions. That
search leaves out `POST /password`, which reads none of those.

`stet prove` runs the proofs, and `stet test --scripts` runs the tests.

## Where the proofs stop

- They take the library's sign-in and storage on trust. A write that's repeated with its
  `idempotency-key` gets its first reply again, even if the caller has since lost their role.
- They don't cover the machine's clock being set back, or how long a reply takes.
- They go by accounts, so they don't keep out a person who has two.
- Staff are trusted. An adviser can name themselves her reader or preparer, and get those questions.
  The registrar can appoint themselves her adviser, and then read her reasons, or can enroll a
  second account of their own. An instructor can end an exam before the whole class is enrolled.

The rules cover changes made since they were added, so data from an earlier version has these limits
too:

- It has no record of past withdrawals or former advisers, and may have a candidate whose tutor had
  seen the exam.
- The proof that her tutor never comes to see her exam takes it that no tutor was already down to
  sit it or read in it. Nothing checks that of saved data.
- A note of hers is held back if its time falls within a sitting, even at its first or last
  millisecond.
- An exam whose questions a tutor had already had counts as ended at that moment.
- In a sitting that was already begun, only the candidate is sure to count as having seen the exam.
  Someone who read in it before the upgrade may not, unless they fetched the questions.
- A sitting that was already finished has no record of its reader and preparer, so it shows her
  present ones.
