# Reviews

## 2027-01-07, at 5b9413d
No bug was found. Below, `¶` is CR LF, `QP` stands for `ENCODING=QUOTED-PRINTABLE`, and FN, NOTE and TEL are text.

### What was tried
All of it went through a separate program that added the package as README.md says.
- 150,000 generated files, with `vcard21` and without, against a model written in Python from NOTES.md. They had folds, empty lines, soft breaks, character sets, lost BEGINs and ENDs, and cuts at any byte. Components, ranges, problems' lines, reports' properties and salvage all agreed. The model didn't check reasons.
- For each of them, `parse` agreed with `parse_lossy`, and all that came back was written at a limit from 5 to 84 and read back the same.
- Files of up to 32 MB that were shaped to be slow: nesting two million deep, a million lost ENDs, five million soft breaks, and case 7 of the ticket. None took 2 s. Copying and comparing a component nested a million deep worked too.
- README.md's three samples, files joined together, a card inside a card, and the limits that README.md and NOTES.md name. No real export was at hand.

### For the owner to decide
Each of these follows the rules as they're written, but could hurt a user. The first five change data with no report.
1. **A lost END and a later lost BEGIN cancel out.** `BEGIN:VCARD¶FN:Al¶BEGIN:VCARD¶FN:Bo¶END:VCARD¶FN:Cy¶TEL:3¶END:VCARD¶` is one sound card. Al has Cy's phone number, and Bo is inside Al, where a loop over the cards misses him. The same goes for every card between the two losses.
2. **A file that's cut inside a line and joined to another merges two cards.** `BEGIN:VCARD¶FN:Al¶TEL:55BEGIN:VCARD¶FN:Bo¶TEL:2¶END:VCARD¶` is one sound card, with both names and the TEL `55BEGIN:VCARD`.
3. **A soft break before a space can do more than leave an `=`,** which is all that README.md shows. With the option, `NOTE;QP:Meet at=¶ 10 am` gives `Meet at`, the control character 10 hex, and ` am`. `It will=¶ be` gives `It will¾` in Windows-1252, and in UTF-8 it loses the card as `not_utf8`. That it's a fold was decided, but should README.md give this cost?
4. **The rest of a note can be a property of a sound card,** even with the option. `NOTE;QP:Call= ¶TEL:1`, with a space after the `=`, gives the NOTE `Call= ` and a TEL. RFC 2045 allows that space in a soft break, and README.md's limits don't mention it. The double-spaced `NOTE;QP:Call=¶¶TEL:1` gives a TEL too, which they do mention.
5. **`write` can fold a raw quoted-printable value straight after an `=`.** `LABEL;QP:` and twenty of `=41` are written with `=41=¶ 41` at the fold. This package reads that back the same, but a reader that takes it for a soft break would get `A 41` for `AA`. No other reader was tried.
6. **After a lost END, the outer component's later properties go to the inner one's report.** `BEGIN:VEVENT¶UID:1¶BEGIN:VALARM¶ACTION:AUDIO¶STATUS:CANCELLED¶END:VEVENT¶`, in a calendar, gives a sound event that isn't cancelled, and a report only on the VALARM. README.md gives the limit for a lost BEGIN, but not this one.
7. **README.md's sample for rebuilding a calendar uses only the calendar's own `salvaged`.** If the file has also lost its END:VTIMEZONE, the sample writes a calendar with no events, and for the sound ones that it drops says only `Left out: VTIMEZONE`.
8. **Without the option, the line after a soft break is listed in the report,** as NOTES.md's open question says. `NOTE;QP:Call=¶TEL:1` gives a TEL that the contact never had.
9. **Memory can be two to four times what README.md's limits say,** which matters to a caller who sets a size limit by them. 200,000 cards of five ordinary properties took 16 times the file's size, against "about 8". Three million lines of `A:` and an LF took 41 times in a sound component, and 77 times in one that never ended, against 20 for very short lines.
