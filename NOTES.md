# Notes

## Open questions
- **How wide is "the boundary between two steps"?** SPEC.md doesn't say. Here a diagnostic is at a
  boundary if it came within 1 ms of a step's line, on either side, or if their order wasn't
  observed. `--margin` changes the 1 ms. A much wider default would put nearly every error at a
  boundary, since a compiler exits a few milliseconds after it complains.
- **What is a step?** SPEC.md doesn't say. Here it's a line that announces one, such as make's echo
  of a compiler command. `--step` describes other builds.
- **What is a diagnostic?** Here it's only ever text on standard error. A tool that moves its
  children's errors to standard output, as Ninja does, has already lost what this program keeps.

## Rules that must always hold
1. I can get each stream back from the log, byte for byte.
2. One stream's color never shows up on the other stream's text, or on the runner's own.
3. If two lines of different streams are shown with no mark, they were begun in that order.
4. A line that the other stream interrupted is shown whole, once, under the stream that wrote it.
5. A diagnostic at the boundary between two steps names both.
6. A failed build never looks like a good one, and a damaged or unfinished log never looks complete.
