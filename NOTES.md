# Notes

## Open questions
There are none.

## Rules that must always hold
1. A fold does no harm wherever it falls after the first byte of its line, even inside a character.
2. An escaped separator never splits a value.
3. What I write out reads back the same, with unknown properties unchanged and in order.
4. No written line is longer than the byte limit.
5. Nothing is dropped in silence: damage is reported by the line numbers of my file, and sound components are kept.
6. No value that I write can pass for another property or component.
7. No file, however broken, crashes or hangs the parser.
8. Putting empty lines between the lines of my file, or taking them out, changes nothing that's read from it but the line numbers in its reports.

## Other rules
SPEC.md is a brief, and these are decided where it's silent:
- A damaged component doesn't spoil the one around it. One bad event is left out and reported, and its calendar is kept.
- Sound components inside a damaged one come with its report. They aren't moved to the top, where an event would be written outside any calendar.
- The caller doesn't say which components can hold which. So after a lost END:VTIMEZONE, the events come in that report's `salvaged`, unless another VTIMEZONE begins before them.
- The byte limit is 75 bytes without the line break, as in RFC 5545 and RFC 6350. The caller can choose another.
- vCard 2.1 is covered only where it shares the later syntax. Other character sets and quoted-printable aren't decoded.
- In a quoted-printable value, `=` at the end of a line, before a line that starts with a space, is a fold.
- Parameters have no backslash escapes, so `CN=Doe\, Jo` is two values. `TYPE="work,voice"` is one, as in RFC 5545.
- Nesting has no limit.
- A value with no written form of its own is written as the nearest one. README.md lists them.

Reading:
- A line ends with LF, after any number of CRs. A CR anywhere else is damage. Other control characters are kept.
- An empty line has nothing before its LF but CRs. Empty lines are skipped before folded lines are rejoined, so a line that starts with a space or a tab continues the nearest one above it that isn't empty. So does a line of nothing but spaces and tabs.
- With only empty lines above it, an indented line is read as it would be at the very start of the file.
- A byte order mark at the start of any rejoined line is skipped, and so is a rejoined line that has nothing else but white space. Such a line is blank but not empty, so an indented line after it continues it.
- A name has letters, digits, `-` and `_`. It keeps its spelling, and is compared in any case. A property has at most one group.
- BEGIN and END take a name, with or without spaces around it, and no group or parameters.
- `\n`, `\N`, `\\`, `\,`, `\;` and `\:` are escapes. Any other backslash is an ordinary character.
- Parameter values have RFC 6868's `^n`, `^'` and `^^`.
- A bare parameter, as in `TEL;WORK:`, has no values. A spare `;` is skipped. An unquoted value may have quotes in pairs.
- A quoted-printable value that ends with `=` is damage, and isn't written either.
- If a table names a property twice, the later kind is used.

Damage:
- An END closes the nearest open component of its name, and any that are still open inside that one are damaged.
- An END that matches nothing damages the component that it's in.
- A component that never ended stops before the next one that has its name, or the name of one around it. What follows is read as if the END had been there. With no such component, it runs until the END that closes it, or the end of the file.
- Lines outside any component are damage with no name, reported once for each run.
- Empty lines count in line numbers. A folded line runs from its first part to its last, without the empty lines around it, and a problem in it has the number of its first part.

Writing:
- The limit is at least 5 bytes, and a fold never falls inside a character.
- Escapes, quotes and folds are written in the standard way, which may not be how the file had them. Raw values are unchanged.
- A text with `VALUE=uri` is written unescaped, unless it has a backslash or a line break.
