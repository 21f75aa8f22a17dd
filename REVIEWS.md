# Reviews

## 2027-01-09, at 8e3bcd0

No bug was found.

### What was tried

All of this was run on the built server.

- 3,000 random grants, moves, withdrawals, stand-ins and bookings, with restarts. A separate model
  agreed on every start, memo and collision, each adviser's list, and who sees a sitting.
- 40 real clocks at once, with random breaks, late failures and resumes. Each gave exactly her
  working time, counted by the millisecond.
- Odd names, memos and JSON, the first and last dates, and another list's cursor.
- Races: four exams begun at once, ending against enrolling, and one idempotency key sent four times.
- A kill, a second server on the same data, data behind a link, and the earlier version's data. With
  its journal cut short, the server keeps the earlier changes and logs the cut. With its first file
  cut short, it refuses to start.
- One reader in 40,000 sittings, 200 at a time. The slowest page took 2 s, and a booking 0.05 s.

Setting the machine's clock back, and a full disk, weren't tried.

### For the owner to decide

Each of these was seen, and each looks deliberate. Those that could hurt most come first.

1. **Enrolling her again undoes a booking.** Ada books Maya for 13:00, with "Dialysis in the
   morning". Ivan repeats `PUT SITTING` with `{}`, as he would in sending his roster again. He gets
   200, and she's back at 09:00 with that memo, which he can't see. Should a `PUT` with no
   `starts_at` keep the start that she has?
2. **Time that she's owed can run out without her.** A failure is recorded after her deadline. Ivan
   resumes her clock while she's away, and closes the sitting when it has run out. He can also close
   one whose time ran out while the service was down. No failure can be recorded after that.
3. **Her gap ends when she finishes.** With a gap of two hours, Maya handed in at 16:50:59. Ada then
   booked her next exam and got 16:51:00, with no collision. Just before, she had got 19:01:00.
4. **Grants can be lost or come too late.** Sending just `{"gap_seconds":5}` removes her extra time
   and rest. A grant made after she begins shows in the sitting's `grants`, but isn't on her clock,
   and she can't start again.
5. **A note written just after she hands in isn't held back.** Her tutor read it at once, and so did
   a classmate whom she shares with and who had yet to sit.
6. **An adviser can get questions early.** Ada named herself Maya's preparer, and got the diagrams
   300 days ahead. A registrar who appoints themselves her adviser reads her reasons.
7. **An exam that's ended by mistake stays ended.** Ivan ended tomorrow's before enrolling anyone,
   and enrolling then got 409 `exam_ended`.
8. **A hint can reach her before she's enrolled.** Her tutor read the exam for a classmate and wrote
   in her notes, and she read that. With the tutor removed she was enrolled, and only then was the
   note held back.
9. **A late start can make a collision that wasn't shown.** Two exams a second apart had none until
   she began the first two seconds late.
10. **A former adviser can get a memo again.** Ada, once replaced, repeated a booking with its
    `idempotency-key`, and got her first reply with its memo. She didn't get the new adviser's.
11. **NOTES.md's rule on a tutor's other roles says more than the program does.** Maya and Sam had
    finished, and Ben hadn't. Making Sam her tutor got 200, and so did making Rita both her reader
    and her tutor. NOTES.md refuses both until everyone has finished. No harm was found in it, and
    Sam got no questions as her tutor, so the wording may be what should change.
12. **The size limits count JSON's escapes.** An exam with 360,000 bytes of Greek, sent as `\u03bb`
    and so on, got 413, though NOTES.md allows 1 MiB of text.

## 2027-01-09, a second review, at f46b923

One bug was found.

### Bug: a classmate who has sat the exam with a reader can tutor her before she sits it

1. Ada advises Maya and Ben, and grants Ben `{"reader":"rita"}`.
2. Ivan enters an exam that starts now. He enrolls Ben for now, and Maya for tomorrow.
3. Ben begins. Rita calls `POST /exams/:exam/questions`, gets every section, and reads them to him.
   Ben hands in, and never calls that route himself.
4. Ada sends `PUT /students/maya/grants` with `{"tutor":"ben"}`.
5. Ben sends `POST /students/maya/notes` with `{"text":"Revise buffers"}`, and Maya lists her notes.

**The right answer** is 409 at step 4, and no note. NOTES.md says that until everyone enrolled has
finished, a candidate's tutor can't also be a candidate or a reader, and that whichever enrollment
or grant would do that is refused. SPEC.md keeps her tutor out until the exam is over, and shuts
anyone who saw it early out of her notes. Ben has sat the whole paper, in the way that a blind
student would. If he also fetches it himself, step 4 does get 409 `tutor_has_seen_exam`.

**The program** gave 200 at step 4 and 201 at step 5. Maya read his note a day before her start,
while her sitting was `scheduled`, and Ben could read her notes too.

It also happens in these ways:

- Ben is Maya's tutor already, and sits as in step 3 before she's enrolled. Enrolling her gets 201,
  where it should get 409, and he goes on writing notes that she reads.
- Ben fetches the questions, and Rita reads them from his screen. Once he has handed in, making Rita
  Maya's tutor gets 200, and her note gets 201.
- Maya shares her notes with Ben. After step 3 he reads them with 200. If he has fetched the paper
  himself, he gets 403 `saw_exam`.

NOTES.md counts only entering an exam or being sent its questions as seeing it, so the last of these
goes against SPEC.md alone. The others break NOTES.md's rule on roles too. That's the gap in point
11 above, and README.md mentions it. It does harm when Maya has yet to sit, so don't just reword the
rule as point 11 suggests.

### What was tried

All of this was run on the built server, and nothing else failed.

- 20,000 random steps by ten people whose roles and positions kept changing, with restarts and a
  clock that skipped ahead. A separate model agreed on who was refused, on the questions and notes
  that each got, and on phases, open windows and `GET /me`. It had no breaks or bookings.
- The machine's clock set back by 30 seconds, 5 minutes and an hour (point 5 below).
- Full memory: logging in, her clock's steps and the questions went on, and enrolling got 507.
- A disk that refused every write, even to the store's reserve: writes got 507 and reads went on.
  Afterward it recovered by itself, and a restart showed just what had been accepted.
- 5,000 students in one exam, who began, fetched it and took a break, 400 at a time. That took 9 s,
  and each break started within half a second. Three helpers shared by 200 students in 100 exams. An
  exam with 100,000 questions.
- Empty, mistyped and misspelled bodies, names that look alike, odd text in questions, a reused
  idempotency key, and a registrar's name that a member had taken. The log had no reason, memo,
  question, password or token in it.

### For the owner to decide

Each of these was seen, and an owner could have wanted it. Those that could hurt most come first.

1. **The registrar's password can't be changed, and a registrar can't be removed.** After a restart
   with a new `REGISTRAR_PASSWORD`, the old one still worked and the new one got 401. A second
   registrar made the first a `member` and got 204, but the first could still give out positions.
   No route changes or resets anyone else's password either.
2. **The same paper entered twice is two unrelated exams.** An exam can't be edited, so Ivan
   withdrew Maya, ended it and entered it again. Pat, who had fetched the first one's diagrams, was
   let back into her notes and could become her tutor. With a second copy as her make-up exam, her
   tutor got the questions through a classmate's copy a day before she sat.
3. **Handing in after her time has run out gives up what she's owed.** She handed in with no time
   left, and a failure from during the sitting then got 409 `finished`.
4. **A change of helper reaches her finished exams.** Rita read for her. With Sam as her new reader,
   the finished sitting names Sam as the reader for those hours, he can see it, and Rita gets 404.
   A new tutor got the questions of an exam that had ended before they were named.
5. **Setting the clock back by minutes upsets a break.** Five minutes back, just after she took one,
   she was `working`, got the questions, and couldn't resume. When the clock caught up, the break
   began again by itself and shut her out. An hour back, recording a failure got 400. She lost no
   working time in either case.
6. **A stand-in can't be named in time when her usual reader is a classmate.** Enrolling Maya gets
   409, which doesn't say whose roles conflict, and naming a stand-in gets 404 until she's enrolled.
7. **A reader can't end the failure that she reported.** Rita sent it again with its `until`, and
   got 200, but the sitting stayed `interrupted`. Her `resume` gets 403.
8. **A memo can't be removed once she has begun,** even if it was put on the wrong student's
   sitting. A booking with an empty one gets 409 `already_begun`.
9. **Two limits aren't in NOTES.md.** A section has at most 1,000 questions, and a title has 200
   bytes. A title of 101 Greek letters gets 400, with just "isn't valid".
