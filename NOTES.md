# Notes

## Open questions
SPEC.md is a brief, and leaves these open. Each has the answer that was chosen.
- **Does a damaged component spoil the one around it?** No. One bad event is left out and reported, and its calendar is kept.
- **What becomes of sound components inside a damaged one?** They come with its report. They aren't moved to the top, where an event would be written outside any calendar.
- **What is the byte limit?** 75 bytes without the line break, as in RFC 5545 and RFC 6350. The caller can choose another.
- **Is vCard 2.1 covered?** Only where it shares the later syntax. Other character sets and quoted-printable aren't decoded.

## Rules that must always hold
1. A fold does no harm wherever it falls, even inside a character.
2. An escaped separator never splits a value.
3. What I write out reads back the same, with unknown properties unchanged and in order.
4. No written line is longer than the byte limit.
5. Nothing is dropped in silence: damage is reported by the line numbers of my file, and sound components are kept.
6. No value that I write can pass for another property or component.
7. No file, however broken, crashes or hangs the parser.
