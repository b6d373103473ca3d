# Notes

## Rules that must always hold
1. A fold does no harm wherever it falls after the first byte of its line, even inside a character.
2. An escaped separator never splits a value.
3. What I write out reads back the same, with unknown properties unchanged and in order. Whatever I read can be written, and so can a report's properties in a component of my own. If I read it with the `vcard21` option, it reads back the same with the option or without.
4. No written line is longer than the byte limit.
5. Nothing is dropped in silence: damage is reported by the line numbers of my file, and sound components are kept.
6. No value that I write can pass for another property or component.
7. No file, however broken, crashes or hangs the parser.
8. Putting empty lines between the lines of my file, or taking them out, changes nothing that's read from it but the line numbers in its reports. The one exception is with the `vcard21` option, where an empty line straight after a soft break ends the value.
9. Encoded text is only ever text. No encoded byte acts as a separator or ends a line, and no line that continues a quoted-printable value comes back as a property, in a component or a report, apart from the limits that README.md gives for soft breaks. With the option, none passes for a BEGIN or END either.
10. The option changes nothing for a file with no quoted-printable and no CHARSET, and doesn't slow down an ordinary one.

## Other rules
Neither SPEC.md nor README.md gives these.

Reading:
- A line ends with LF, after any number of CRs. A CR anywhere else is damage. Other control characters are kept.
- A line of nothing but spaces and tabs is a folded part, like any other indented line.
- With only empty lines above it, an indented line is read as it would be at the very start of the file.
- A byte order mark at the start of any rejoined line is skipped, and so is a rejoined line that has nothing else but white space. Such a line is blank but not empty, so an indented line after it is a part of it.
- A name keeps its spelling, and is compared in any case.
- BEGIN and END take a name, with or without spaces around it, and no group or parameters. That includes CHARSET and ENCODING, even with the option.
- `\n`, `\N`, `\\`, `\,`, `\;` and `\:` are escapes. Any other backslash is an ordinary character.
- Parameter values have RFC 6868's `^n`, `^'` and `^^`.
- A bare parameter, as in `TEL;WORK:`, has no values. A spare `;` is skipped. An unquoted value may have quotes in pairs.
- If a table names a property twice, the later kind is used.

Quoted-printable, with the option or without:
- A value is quoted-printable if it has `ENCODING=QUOTED-PRINTABLE`, or a parameter named `QUOTED-PRINTABLE`.
- The spaces and tabs around `QUOTED-PRINTABLE` may be inside its quotes or outside. They stay in the value, so `ENCODING= "QUOTED-PRINTABLE"` is written as `ENCODING= QUOTED-PRINTABLE`. Around any other value, such as `ENCODING= b`, they count.
- Folds are rejoined before soft breaks are looked for. A continuation that ends with `=` has a soft break of its own.
- A damaged line still has its continuations if its parameters can be read, even with a bad property name, a stray CR or bytes that aren't UTF-8.
- Without the option, the message for a soft break names the option. A continuation is in its report's range, and is a problem if it's outside any component.

Reading with the `vcard21` option:
- A continuation is a part of the value whatever it says, even a byte order mark. A soft break may fall inside `=C3` or a character. The file's end straight after one ends the value.
- A property runs from its first line to its last continuation, and a problem in it has its first line's number.
- In a text, list or fields value, `=` and two hex digits, in either case, are one byte, and any other `=` is itself.
- `\n` is a line break of its own, even after `=0D`.
- A raw quoted-printable value is damage if, once it's joined, it isn't UTF-8 or still ends with `=`.
- CHARSET gives the set of a value's bytes, encoded or plain. With none, it's UTF-8, as the rest of the line always is.
- A bare `BASE64`, with no `ENCODING=`, isn't exempt from CHARSET. Nor is `ENCODING=b,QUOTED-PRINTABLE`: a decoded value loses that whole ENCODING, so a CHARSET that stayed would be applied on rereading, against rule 3.
- A character set's name may be in any case. A bare CHARSET is `bad_charset`, and so are two that agree. The five unassigned bytes of Windows-1252 are the characters of the same number.
- A decoded property loses each parameter that said quoted-printable, with any other values that it had.

Damage:
- An END closes the nearest open component of its name, and any that are still open inside that one are damaged.
- An END that matches nothing damages the component that it's in.
- A component that never ended stops before the next one that has its name, or the name of one around it. What follows is read as if the END had been there. With no such component, it runs until the END that closes it, or the end of the file. Its report has its properties up to where it stops.
- Lines outside any component are damage with no name, reported once for each run.
- A folded line runs from its first part to its last, without the empty lines around it.

Writing:
- A fold never falls inside a character.
- Anywhere in a quoted-printable property, a fold that would come straight after an `=`, or a run of them, comes before it, unless the line would then have only its leading space.
- Escapes, quotes and folds are written in the standard way, which may not be how the file had them. Raw values are unchanged.
- A text with `VALUE=uri` is written unescaped, unless it has a backslash or a line break.
