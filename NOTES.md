# Notes

## Open questions
- Should a written fold also come before an `=` that only spaces and tabs follow on its line? For now it moves only when it's straight after the `=`. So the raw quoted-printable value `a= b` can be folded after its space, where another reader may see a soft break. A value that's properly encoded has no such `=`.

## Rules that must always hold
1. A fold does no harm wherever it falls after the first byte of its line, even inside a character.
2. An escaped separator never splits a value.
3. What I write out reads back the same, with unknown properties unchanged and in order.
4. No written line is longer than the byte limit.
5. Nothing is dropped in silence: damage is reported by the line numbers of my file, and sound components are kept.
6. No value that I write can pass for another property or component.
7. No file, however broken, crashes or hangs the parser.
8. Putting empty lines between the lines of my file, or taking them out, changes nothing that's read from it but the line numbers in its reports. The one exception is with the `vcard21` option, where an empty line straight after a soft break ends the value.
9. Encoded text is only ever text. No encoded byte acts as a separator or ends a line, and no line that continues a quoted-printable value comes back as a property, in a component or a report, apart from the limits that README.md gives for the `vcard21` option. With the option, none passes for a BEGIN or END either.
10. Whatever I read with the `vcard21` option can be written, and reads back the same, with the option or without.
11. The option changes nothing for a file with no quoted-printable and no CHARSET, and doesn't slow down an ordinary one.
12. A report's properties can be written in a component of my own, and read back the same.

## Other rules
SPEC.md is a brief, and these are decided where it's silent:
- A damaged component doesn't spoil the one around it. One bad event is left out and reported, and its calendar is kept.
- Sound components inside a damaged one come with its report. They aren't moved to the top, where an event would be written outside any calendar.
- The caller doesn't say which components can hold which. So after a lost END:VTIMEZONE, the events come in that report's `salvaged`, unless another VTIMEZONE begins before them.
- The byte limit is 75 bytes without the line break, as in RFC 5545 and RFC 6350. The caller can choose another.
- vCard 2.1's soft breaks, quoted-printable and character sets are read only with the `vcard21` option, which goes by each property's parameters, whatever the VERSION.
- In a quoted-printable value, `=` at the end of a line, before a line that starts with a space, is a fold.
- Parameters have no backslash escapes, so `CN=Doe\, Jo` is two values. `TYPE="work,voice"` is one, as in RFC 5545.
- Nesting has no limit.
- A value with no written form of its own is written as the nearest one. README.md lists them.

Reading:
- A line ends with LF, after any number of CRs. A CR anywhere else is damage. Other control characters are kept.
- An empty line has nothing before its LF but CRs. Empty lines are skipped before folded lines are rejoined, so a line that starts with a space or a tab continues the nearest one above it that isn't empty. So does a line of nothing but spaces and tabs.
- With only empty lines above it, an indented line is read as it would be at the very start of the file.
- A byte order mark at the start of any rejoined line is skipped, and so is a rejoined line that has nothing else but white space. Such a line is blank but not empty, so an indented line after it continues it.
- A name has letters, digits, `-` and `_`. It keeps its spelling, and is compared in any case. A property has at most one group.
- BEGIN and END take a name, with or without spaces around it, and no group or parameters.
- `\n`, `\N`, `\\`, `\,`, `\;` and `\:` are escapes. Any other backslash is an ordinary character.
- Parameter values have RFC 6868's `^n`, `^'` and `^^`.
- A bare parameter, as in `TEL;WORK:`, has no values. A spare `;` is skipped. An unquoted value may have quotes in pairs.
- Once folds are rejoined, a quoted-printable value or its continuation counts as ending with `=` if only spaces and tabs follow that. This goes for every rule here, in writing too.
- A value is quoted-printable if it has `ENCODING=QUOTED-PRINTABLE`, or a parameter named `QUOTED-PRINTABLE`. Without the option, one that ends with `=` is damage, whose message names the option. Such a value is never written.
- Spaces and tabs around a value of ENCODING don't hide that it's QUOTED-PRINTABLE, whether they're inside its quotes or outside. They stay in the value, so `ENCODING= "QUOTED-PRINTABLE"` is written as `ENCODING= QUOTED-PRINTABLE`. Around any other value, such as `ENCODING= b`, they count.
- If a table names a property twice, the later kind is used.

Reading with the `vcard21` option:
- Folds are rejoined first. If a quoted-printable value then ends with `=`, that's dropped with any spaces and tabs after it, and the next rejoined line continues the value, whatever it says. A byte order mark there is a part of the value. This repeats, and may fall inside `=C3` or a character.
- An empty line or the file's end straight after a soft break ends the value.
- A damaged line still takes its continuations if its parameters can be read, even with a bad property name, a stray CR or bytes that aren't UTF-8. If they can't, as in `NOTE;X Y=1;QUOTED-PRINTABLE:a=`, nothing is recognized as quoted-printable, so the next line is read on its own, as it is without the option.
- Such a property runs from its first line to its last continuation, and a problem in it has its first line's number.
- In a text, list or fields value, `=` and two hex digits, in either case, are one byte, and any other `=` is itself. An encoded byte is never a separator or a part of a backslash escape.
- An encoded CR LF, CR or LF is one LF. `\n` is a line break of its own, even after `=0D`.
- A raw quoted-printable value is joined but stays encoded, with all its parameters. If it then isn't UTF-8, or still ends with `=`, that's damage.
- CHARSET gives the set of a value's bytes, encoded or plain, unless the value is raw and quoted-printable, or its ENCODING is `b` or `BASE64`. With none, it's UTF-8, as the rest of the line always is.
- A bare `BASE64`, with no `ENCODING=`, isn't exempt from CHARSET. Nor is `ENCODING=b,QUOTED-PRINTABLE`: a decoded value loses that whole ENCODING, so a CHARSET that stayed would be applied on rereading, against rule 10.
- CHARSET may be UTF-8, Windows-1252, ISO-8859-1 or US-ASCII, in any case. The last two are read as Windows-1252, whose five unassigned bytes are the characters of the same number. Any other, an empty or bare one, or more than one, even if they agree, is `bad_charset`.
- A property loses the parameters that were applied to it: CHARSET, and each that said quoted-printable, with any other values that it had. BEGIN and END aren't properties, so those parameters still damage them.

Damage:
- An END closes the nearest open component of its name, and any that are still open inside that one are damaged.
- An END that matches nothing damages the component that it's in.
- A component that never ended stops before the next one that has its name, or the name of one around it. What follows is read as if the END had been there. With no such component, it runs until the END that closes it, or the end of the file.
- Lines outside any component are damage with no name, reported once for each run. Such a report has no properties.
- A report has its component's own properties that could be read, from before and after the damage, in the file's order. They're decoded as any others are. A line that's reported as a problem gives none.
- Without the option, the next line after a soft break that isn't empty continues the value, and so does the next after any continuation that ends with `=`. That holds whatever the first line's problem, if its parameters can be read. A continuation gives no property, but is in its report's range. It's still a problem if it can't be read or is outside any component, and still counts if it's a BEGIN or END.
- The properties of a nested component stay with it, or in its own report. A component that never ended has those up to where it stops.
- Empty lines count in line numbers. A folded line runs from its first part to its last, without the empty lines around it, and a problem in it has the number of its first part.

Writing:
- The limit is at least 5 bytes, and a fold never falls inside a character.
- Anywhere in a quoted-printable property, a fold that would come straight after an `=`, or a run of them, comes before it. If the line would then have only its leading space, the fold stays.
- Escapes, quotes and folds are written in the standard way, which may not be how the file had them. Raw values are unchanged.
- A text with `VALUE=uri` is written unescaped, unless it has a backslash or a line break.
