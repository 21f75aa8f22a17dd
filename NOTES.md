# Notes

## Open questions

SPEC.md is a brief. These are the places where another reading would change what people can do.

1. **Has someone finished when their time runs out?** Not yet. A failure may be reported after the
   deadline, and then she's owed time, which would be too late if her tutor already had the
   questions. So she has finished when she hands in, or when the instructor closes a sitting whose
   time has run out. Someone who never came is still entitled to sit until they're withdrawn.
2. **May a tutor have another part in the same exam?** No. Whichever enrollment or grant would make
   a candidate's tutor its instructor, a candidate, a reader or a diagram preparer is refused. A
   former helper may become her tutor, and then stays out of her notes until she finishes.
3. **Does each section have its own clock?** No. Extra time is granted for each kind of section, and
   the lengthened sections add up to one clock, which she spends as she likes.
4. **Are rest breaks unlimited?** No. Her adviser grants a total for each exam. If a break uses it
   up, the break ends and her clock runs again.

## Rules that must always hold

1. I get my full working time, to the second. Breaks and recorded failures don't count against it.
2. My tutor doesn't get the questions until everyone entitled to sit the exam has finished.
3. Nobody gets the questions outside their own window.
4. Anyone who saw my exam early can't read or write my tutoring notes until I've finished it.
5. My instructors see my arrangements, and never the reasons for them.
6. Only my adviser changes what I've been granted.
7. If two of my lengthened exams overlap, that's shown, and their clocks never run at once.
