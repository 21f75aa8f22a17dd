# Notes

## Rules that must always hold

1. I get my full working time, to the second. Breaks and recorded failures don't count against it.
2. My tutor gets no questions as my tutor until the exam has ended, and it never ends while anyone
   enrolled has yet to finish.
3. Nobody gets the questions outside their own window.
4. Anyone who saw my exam early can't read or write my tutoring notes until I've finished it.
5. My instructors see my arrangements, and never the reasons for them.
6. Only my adviser changes what I've been granted.
7. If two of my lengthened exams overlap, that's shown, and their clocks never run at once.
8. While I'm enrolled in an exam and haven't finished, nobody who has seen it becomes my tutor.
9. What I write in my notes during a sitting reaches nobody else until that exam has ended.
10. A booking never puts my start outside the leeway, and never gives anyone a collision, even when
    two are made at once.
11. Only my adviser names my stand-in, and while I have one, my usual reader gets nothing through
    that sitting.
12. A memo never changes which start I'm booked for.
13. Only my adviser writes or replaces my memo.
14. While I'm enrolled and haven't finished, nobody else who has sat that exam or read in it becomes
    my tutor or reaches my notes.
15. Enrolling me again without a start never moves me.
16. A booking always leaves me my gap, even after an exam that I've already sat.

## Other rules

- Anyone can sign up under any free name, so staff have to know that an account is the right
  person's before they name it. Names are matched exactly. Accounts can't be renamed or deleted.
- Any instructor may enroll any student whom they've never advised, and then sees her arrangements,
  including who helps her.
- Nobody is both her adviser and her instructor, even at different times. Whoever set an exam that
  she's in or has finished can't become her adviser. She can't be enrolled in the exam of anyone who
  has ever been her adviser. The registrar doesn't count as her instructor for standing in.
- The registrar may do all that an exam's instructor may, except get its questions.
- A registrar stops being one, at once and for good, when another registrar makes them a `member`,
  even if that's already their position. No other change of position does that.
- The registrar is trusted. They can appoint themselves as her adviser, and then read her reasons or
  name themselves her preparer. They can also enroll a second account of their own.
- Nobody enrolls, moves or withdraws themselves, even the registrar.
- A student has one usual reader, one diagram preparer and one tutor at most. A change of helper
  takes effect at once. A change of time applies to the sittings that she hasn't begun.
- A stand-in is the reader of one sitting, for everything that a reader does or is refused there. He
  can be named or removed until she finishes, even if she has no usual reader. He stays through a
  move or a change of grants, and goes if she's withdrawn. The sitting's `grants` name her usual
  one.
- Her usual reader keeps what another role gives them in that sitting, such as a preparer's
  diagrams, and can be named as the stand-in.
- A stand-in counts as her helper, in `GET /me`, her list of windows and the quota, until she has
  finished that sitting. He can still see it afterward, and it stays in his list of her windows for
  as long as he helps her in some other way.
- A finished sitting keeps showing the reader's and preparer's windows that it had when she
  finished, and so do the lists of windows. Who may see it, its `grants` and her tutor's window
  follow her present grants.
- Until everyone enrolled has finished, a candidate's tutor can't also be the exam's instructor, a
  candidate, a reader or a diagram preparer. Sitting, reading and preparing conflict with tutoring
  only until that sitting is finished. Whichever enrollment, grant or change of stand-in would make
  a conflict is refused.
- A former helper may become her tutor, unless they've seen an exam that she's enrolled in and
  hasn't finished. That gets `tutor_has_seen_exam`, even if the roles would conflict too. Keeping
  the tutor that she has is never refused for this.
- A sitting has one clock. Its lengthened sections add up, and she spends the time as she likes.
- Her adviser grants a total of rest for each exam. If a break uses it up, the break ends and her
  clock runs again.
- Each section's extra time is rounded up to a whole second, and so are the seconds shown as left.
- She may begin late and still gets all her time, until her start plus her working and rest time.
  After that the sitting is `missed`, and the instructor moves or withdraws it, or her adviser
  books it.
- She has finished when she hands in, or when the instructor closes a sitting whose time has run
  out. Running out of time isn't enough, since a failure may still be recorded. Someone who never
  came is entitled to sit until they're withdrawn.
- A sitting that has begun can't be moved or withdrawn, and an exam can't be edited or deleted.
- She and her reader can't get the questions during a break or a failure.
- She can't record a failure herself. If she takes a break because of one, she gets that rest back
  when it's recorded. A recorded failure can't be taken back.
- Her clock runs on while the service is down. Record that as a failure, and she gets the time back.
- If a failure is recorded after her deadline, her clock stays stopped until it's resumed.
- A failure during a break pauses it, so the break lasts for all the rest that she then has left.
  A break that had already ended doesn't start again.
- Only she ends a break early. She or the instructor ends a failure. If the instructor does while
  she's on a break, the break goes on.
- The instructor can end a failure without her, even one reported after she went home, and close the
  sitting once that time has run out.
- She can't begin or resume one exam while she's working on another, or on a break from it.
- A collision is shown and not refused. It assumes that she takes all her rest, and it includes her
  reader being needed in another sitting.
- Between two of her own exams, each counts as lasting longer by her gap. The gap changes no clock,
  never stops her from beginning, and doesn't count where she or anyone else is needed as a reader.
- Her present gap also runs from when she handed in or her time ran out, whichever came first. Until
  it's over, her other sittings that need her within it collide with that exam. A sitting that's
  missed, out of time or finished shows no collision itself, and a missed one has no gap.
- The leeway is the earliest and latest start that an adviser may book, both included. Replacing it
  moves nobody, and it doesn't bind a move by the instructor or the registrar.
- A booking takes the start nearest the exam's own, and the later of two as near. It's a whole
  second after now, within the leeway, and without a collision. Her working time and rest fit in a
  single period, though her gap needn't. If it's earlier than her present start and the sitting has
  a preparer, it's at least `preparation_seconds` from now. That may be the start that she has.
- A booking goes by the collisions at that moment. A late start, a failure or a change of grants can
  make a new one.
- A booking's memo replaces the sitting's, even if her start stays the same. An empty one removes
  it, and one that's left out or null keeps it. A refused booking changes nothing. It's kept exactly
  as it was sent, even if it's only spaces or has a line break.
- A memo belongs to one sitting. It stays through a move, a stand-in, a change of grants or of
  adviser, and after she has finished. It goes if she's withdrawn.
- A memo counts as one of her reasons, so only she and her present adviser see it. To everyone else
  `memo` is null, whether or not there's one. That includes her instructors, her reader and the
  registrar. It also includes an adviser in older data who has set an exam of hers, though they can
  still write it.
- Someone is entitled to sit an exam once they're enrolled, and students can be enrolled until its
  instructor or the registrar ends it. That can be before its start, or with nobody enrolled, and
  it's final. A saved exam that a tutor had before there was such a step ended at that moment.
- Nobody can be enrolled who has seen any of the exam, or whose present tutor has, in whatever role.
- Someone has seen an exam once they've entered it, been sent any of its questions, or begun sitting
  it. So has anyone who is a sitting's reader at any moment from its beginning until it's finished,
  even during a break or a failure, or after its time has run out.
- "Saw an exam early" means that they saw it before she finished. That includes her reader, and a
  classmate. It never applies to her, so she can always write in her own notes.
- If she's withdrawn, whoever saw the exam stays out of her notes until it has ended, or she's
  enrolled again and finishes. An exam that has ended holds none of her notes back.
- What someone wrote in her notes after seeing an exam, and before she was first enrolled in it, is
  held back from everyone until she finishes. She may have read it already, and is still enrolled.
- A note that she writes from beginning a sitting until finishing it, breaks and failures included,
  is just left out of others' lists until that exam has ended. One that she writes after she has
  finished isn't, even if classmates have yet to sit. Notes saved before this rule go by their
  times.
- Only a student who has an adviser has notes. They can be added to, but not edited or deleted.
- The service doesn't collect answers. Handing in only ends the sitting.
- Quotas: an exam has 100 sections, 1 MiB of text and 5,000 students. A student has 200 unfinished
  sittings and 10,000 notes. A sitting has 200 breaks and 200 failures. A person helps 200 students.
  A question, a note or her reasons have 20,000 bytes, and a memo has 500.
- One person records at most 100 of a sitting's failures. A saved sitting that has more from one
  person goes on, and they all count toward its 200.
- Ranges: a section, her rest and her gap are each up to a day, extra time is up to 1,000%, and
  preparation starts up to 366 days ahead. A booking has 1 to 100 periods. A start, and so each end
  of a leeway, is in the years 1970 to 8999.
