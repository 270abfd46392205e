# Notes

## Open questions
- SPEC.md doesn't say how jobs are given. They're given as process ids. With none, the tool looks at all of the user's jobs that run a described program, since the forgotten copy's id is just what the user doesn't know.
- Are two exports of one input to different outputs duplicates? Here they aren't, since stopping one would lose a file.
- SPEC.md doesn't say which copy is best. Here a sound output comes before progress, so a later copy that has reopened the output is kept over an earlier one that got further.

## Rules that must always hold
1. Jobs that read different files are never called duplicates, however alike their commands look.
2. A wrapper and its own child count as one job.
3. Unknown options are compared literally and in order.
4. Every group of duplicates keeps one member, so following all of the advice loses no work.
5. No duplicate goes unlisted, and nor do different jobs that aim at one output.
6. The tool only looks. It never stops a job or changes a file.
