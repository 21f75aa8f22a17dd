# Notes

## Rules that must always hold

They're in the student's words.

1. I get my full working time, to the second. Breaks and recorded failures don't count against it.
2. My tutor gets no questions as my tutor until the exam has ended, and it never ends while anyone
   enrolled has yet to finish.
3. Nobody gets the questions outside their own window.
4. Anyone else who has seen my exam, even just by sitting it or reading in it, can't read or write
   my tutoring notes until I've finished it. Nor can they become my tutor while I'm enrolled and
   haven't finished.
5. My instructors see my arrangements, and never the reasons for them.
6. Only my adviser changes what I've been granted, names my stand-in, or writes my memo.
7. If two of my lengthened exams overlap, that's shown, and their clocks never run at once.
8. What I write in my notes during a sitting reaches nobody else until that exam has ended.
9. A booking never puts my start outside the leeway, and never gives anyone a collision, even when
   two are made at once. It always leaves me my gap, even after an exam that I've already sat, and
   its memo never changes which start I get.
10. While I have a stand-in, my usual reader gets nothing through that sitting.
11. Enrolling me again without a start never moves me.

## Other rules

These are the ones that neither SPEC.md nor README.md gives.

### Accounts and staff

- Anyone can sign up under any free name, so staff have to know that an account is the right
  person's before they name it. Names are matched exactly. Accounts can't be renamed or deleted.
- Acting for an instructor doesn't make the registrar hers, so they can still be her adviser.
- Making another registrar a `member` dismisses them even if that's already their position. No other
  change of position does.

### Exams and enrollment

- An exam can't be edited or deleted. It can be ended before its start, or with nobody enrolled.
- Any instructor may enroll any student whom they've never advised, and then sees her arrangements,
  including who helps her. They can't become her adviser even after she has finished.
- She's entitled to sit an exam from when she's enrolled until she finishes or is withdrawn, even if
  she never came. A sitting that has begun can't be moved or withdrawn.
- Nobody enrolls, moves or withdraws themselves, even the registrar.

### Helpers

- She has one usual reader, one preparer and one tutor at most. A change of helper takes effect at
  once.
- A stand-in can be named even if she has no usual reader, and her usual reader can be the stand-in.
  He stays through a move or a change of grants, and the sitting's `grants` name her usual reader.
  He counts as her helper, in `GET /me`, her list of windows and the quota, until she has finished
  that sitting. He can still see it afterward, and it stays in his list of her windows for as long
  as he helps her in some other way.
- Who may see a finished sitting, its `grants` and her tutor's window follow her present grants.
- Until everyone enrolled in an exam has finished, a person can do only one of these: tutor a
  candidate, be a candidate, or be its instructor, a reader or a preparer. Whichever enrollment,
  grant or change of stand-in would make a conflict is refused. A new tutor who has seen her exam
  gets `tutor_has_seen_exam`, even if their roles would conflict too.

### Her clock

- A sitting has one clock. Its lengthened sections add up, and she spends the time as she likes.
  Each section's extra time is rounded up to a whole second, and so are the seconds shown as left.
- She may begin late and still gets all her time, until her start plus her working and rest time.
  After that the sitting is `missed`, and the instructor moves or withdraws it, or her adviser
  books it.
- Her rest is a total for each exam. If a break uses it up, the break ends and her clock runs again.
- She can't record a failure herself, and a recorded one can't be taken back. If she takes a break
  because of one, she gets that rest back when it's recorded, but a break that had already ended
  doesn't start again.
- Her clock runs on while the service is down. Record that as a failure, and she gets the time back.
- Running out of time isn't finishing, since a failure may still be recorded. Her clock then stays
  stopped until it's resumed. The instructor can do that after she has gone home, and close the
  sitting once that time has run out too.
- She can't begin or resume one exam while she's working on another, or on a break from it.
- The service doesn't collect answers. Handing in only ends the sitting.

### Collisions and bookings

- A collision is shown and not refused.
- Her present gap is the one that counts, even after an exam that she has already sat. It changes no
  clock, never stops her from beginning, and doesn't count where she or anyone else is needed as a
  reader.
- The leeway includes both of its ends. Replacing it moves nobody, and it doesn't bind a move by the
  instructor or the registrar.
- A booked start is a whole second after now, and may be the one that she has. Her gap needn't fit
  in the period. If the start is earlier than her present one and the sitting has a preparer, it's
  at least `preparation_seconds` from now. A later change of grants can give it a collision.
- A booking replaces the memo even if her start stays the same, and a null `memo` is the same as
  none. A memo may be only spaces, or have a line break. It stays through a move, a stand-in, a
  change of grants or of adviser, and after she has finished. An adviser in older data who has set
  an exam of hers can write it, though they can't read it.

### Her notes

- Notes can be added, but not edited or deleted.
- She can always write in her own notes, whatever she has seen.
- If she's withdrawn and then enrolled again, whoever saw the exam is let back in when she finishes.
- She may already have read a note that's held back once she's enrolled. She is still enrolled.

### Quotas and ranges

- One address may sign up 600 accounts at once, and then 600 more an hour.
- An exam has 100 sections, 5,000 students and 1 MiB. That's the size of the request as it's sent,
  with JSON's escapes. A section has 1,000 questions, and a title has 200 bytes.
- A question, a note or her reasons have 20,000 bytes.
- A student has 200 unfinished sittings and 10,000 notes. A person helps 200 students.
- A sitting has 200 breaks and 200 failures, and one person records at most 100 of the failures. A
  saved sitting that has more from one person goes on, and they all count toward its 200.
- A section, her rest and her gap are each up to a day, extra time is up to 1,000%, and preparation
  starts up to 366 days ahead. A booking has 1 to 100 periods. A start, and so each end of a leeway,
  is in the years 1970 to 8999.
