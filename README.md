# Exam access with accommodations

An HTTP service that turns a student's approved accommodations into timed exam access for her and
her helpers. SPEC.md is the brief, and NOTES.md has the rules.
