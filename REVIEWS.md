# Reviews

## 2027-01-09, at 8e3bcd0

No bug was found.

### What was tried

All of this was run on the built server.

- 3,000 random grants, moves, withdrawals, stand-ins and bookings, with restarts. A separate model
  agreed on every start, memo and collision, each adviser's list, and who sees a sitting.
- 40 real clocks at once, with random breaks, late failures and resumes. Each gave exactly her
  working time, counted by the millisecond.
- Odd names, memos and JSON, the first and last dates, and another list's cursor.
- Races: four exams begun at once, ending against enrolling, and one idempotency key sent four times.
- A kill, a second server on the same data, data behind a link, and the earlier version's data. With
  its journal cut short, the server keeps the earlier changes and logs the cut. With its first file
  cut short, it refuses to start.
- One reader in 40,000 sittings, 200 at a time. The slowest page took 2 s, and a booking 0.05 s.

Setting the machine's clock back, and a full disk, weren't tried.

### For the owner to decide

Each of these was seen, and each looks deliberate. Those that could hurt most come first.

1. **Enrolling her again undoes a booking.** Ada books Maya for 13:00, with "Dialysis in the
   morning". Ivan repeats `PUT SITTING` with `{}`, as he would in sending his roster again. He gets
   200, and she's back at 09:00 with that memo, which he can't see. Should a `PUT` with no
   `starts_at` keep the start that she has?
2. **Time that she's owed can run out without her.** A failure is recorded after her deadline. Ivan
   resumes her clock while she's away, and closes the sitting when it has run out. He can also close
   one whose time ran out while the service was down. No failure can be recorded after that.
3. **Her gap ends when she finishes.** With a gap of two hours, Maya handed in at 16:50:59. Ada then
   booked her next exam and got 16:51:00, with no collision. Just before, she had got 19:01:00.
4. **Grants can be lost or come too late.** Sending just `{"gap_seconds":5}` removes her extra time
   and rest. A grant made after she begins shows in the sitting's `grants`, but isn't on her clock,
   and she can't start again.
5. **A note written just after she hands in isn't held back.** Her tutor read it at once, and so did
   a classmate whom she shares with and who had yet to sit.
6. **An adviser can get questions early.** Ada named herself Maya's preparer, and got the diagrams
   300 days ahead. A registrar who appoints themselves her adviser reads her reasons.
7. **An exam that's ended by mistake stays ended.** Ivan ended tomorrow's before enrolling anyone,
   and enrolling then got 409 `exam_ended`.
8. **A hint can reach her before she's enrolled.** Her tutor read the exam for a classmate and wrote
   in her notes, and she read that. With the tutor removed she was enrolled, and only then was the
   note held back.
9. **A late start can make a collision that wasn't shown.** Two exams a second apart had none until
   she began the first two seconds late.
10. **A former adviser can get a memo again.** Ada, once replaced, repeated a booking with its
    `idempotency-key`, and got her first reply with its memo. She didn't get the new adviser's.
11. **NOTES.md's rule on a tutor's other roles says more than the program does.** Maya and Sam had
    finished, and Ben hadn't. Making Sam her tutor got 200, and so did making Rita both her reader
    and her tutor. NOTES.md refuses both until everyone has finished. No harm was found in it, and
    Sam got no questions as her tutor, so the wording may be what should change.
12. **The size limits count JSON's escapes.** An exam with 360,000 bytes of Greek, sent as `\u03bb`
    and so on, got 413, though NOTES.md allows 1 MiB of text.
