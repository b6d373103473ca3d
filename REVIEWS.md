# Reviews

## 2027-01-07, at 5b9413d
No bug was found. Below, `¶` is CR LF, `QP` stands for `ENCODING=QUOTED-PRINTABLE`, and FN, NOTE and TEL are text.

### What was tried
All of it went through a separate program that added the package as README.md says.
- 150,000 generated files, with `vcard21` and without, against a model written in Python from NOTES.md. They had folds, empty lines, soft breaks, character sets, lost BEGINs and ENDs, and cuts at any byte. Components, ranges, problems' lines, reports' properties and salvage all agreed. The model didn't check reasons.
- For each of them, `parse` agreed with `parse_lossy`, and all that came back was written at a limit from 5 to 84 and read back the same.
- Files of up to 32 MB that were shaped to be slow: nesting two million deep, a million lost ENDs, five million soft breaks, and case 7 of the ticket. None took 2 s. Copying and comparing a component nested a million deep worked too.
- README.md's three samples, files joined together, a card inside a card, and the limits that README.md and NOTES.md name. No real export was at hand.

### For the owner to decide
Each of these follows the rules as they're written, but could hurt a user. The first five change data with no report.
1. **A lost END and a later lost BEGIN cancel out.** `BEGIN:VCARD¶FN:Al¶BEGIN:VCARD¶FN:Bo¶END:VCARD¶FN:Cy¶TEL:3¶END:VCARD¶` is one sound card. Al has Cy's phone number, and Bo is inside Al, where a loop over the cards misses him. The same goes for every card between the two losses.
2. **A file that's cut inside a line and joined to another merges two cards.** `BEGIN:VCARD¶FN:Al¶TEL:55BEGIN:VCARD¶FN:Bo¶TEL:2¶END:VCARD¶` is one sound card, with both names and the TEL `55BEGIN:VCARD`.
3. **A soft break before a space can do more than leave an `=`,** which is all that README.md shows. With the option, `NOTE;QP:Meet at=¶ 10 am` gives `Meet at`, the control character 10 hex, and ` am`. `It will=¶ be` gives `It will¾` in Windows-1252, and in UTF-8 it loses the card as `not_utf8`. That it's a fold was decided, but should README.md give this cost?
4. **The rest of a note can be a property of a sound card,** even with the option. `NOTE;QP:Call= ¶TEL:1`, with a space after the `=`, gives the NOTE `Call= ` and a TEL. RFC 2045 allows that space in a soft break, and README.md's limits don't mention it. The double-spaced `NOTE;QP:Call=¶¶TEL:1` gives a TEL too, which they do mention.
5. **`write` can fold a raw quoted-printable value straight after an `=`.** `LABEL;QP:` and twenty of `=41` are written with `=41=¶ 41` at the fold. This package reads that back the same, but a reader that takes it for a soft break would get `A 41` for `AA`. No other reader was tried.
6. **After a lost END, the outer component's later properties go to the inner one's report.** `BEGIN:VEVENT¶UID:1¶BEGIN:VALARM¶ACTION:AUDIO¶STATUS:CANCELLED¶END:VEVENT¶`, in a calendar, gives a sound event that isn't cancelled, and a report only on the VALARM. README.md gives the limit for a lost BEGIN, but not this one.
7. **README.md's sample for rebuilding a calendar uses only the calendar's own `salvaged`.** If the file has also lost its END:VTIMEZONE, the sample writes a calendar with no events, and for the sound ones that it drops says only `Left out: VTIMEZONE`.
8. **Without the option, the line after a soft break is listed in the report,** as NOTES.md's open question says. `NOTE;QP:Call=¶TEL:1` gives a TEL that the contact never had.
9. **Memory can be two to four times what README.md's limits say,** which matters to a caller who sets a size limit by them. 200,000 cards of five ordinary properties took 16 times the file's size, against "about 8". Three million lines of `A:` and an LF took 41 times in a sound component, and 77 times in one that never ended, against 20 for very short lines.

## 2027-01-07, second review, at 4d88d2a
No bug was found. The notation is as above, and N, ADR and ORG are fields.

### What was tried
This looked where the first review didn't, again from a separate program.
- 20,000 sets of components built by hand, each with its own table, and written at a limit from 5 to the largest Int. They read back the same, matched a separate grammar for a line, and were folded only where they had to be. Every lookup by name gave the known answer.
- 20,000 files with one known fault, among folds and empty lines. Each report had the right name, range, line and reason, over ten reasons. Each kind of refusal by `write` named what was at fault.
- Notes from Go's and Python's quoted-printable encoders, which came back right except as in case 10, and Windows-1252 against Python's.
- JavaScript and WebAssembly builds, which agreed with the native one on 5,000 files, most of them garbled, and read and wrote nesting 200,000 deep. Four native tasks did so at once, 500,000 deep.
- Times as one argument changed: a table of 200,000 names, the line limit, and the option. No call took 0.2 s, on files of up to 40 MB. Rule 11's "doesn't slow it down" has exceptions, on files made to show them: 500,000 of `KEY;ENCODING=b;TYPE="PGP":AAA=` took 144 ms with the option and 81 without, and 100,000 lines that aren't UTF-8 took 12 and 5.

There was still no real export or other vCard parser at hand. What's said below of the standards is from memory.

### For the owner to decide
Each of these follows the rules as they're written. The first five change data with no report.

10. **Case 3 above is common, if the encoder leaves spaces plain,** as Go's and Python's do. Of 5,000 generated notes of 40 words in UTF-8, read with the option, 1,448 came back changed with no report, and 368 lost their card. Each had a soft break before a space. With spaces encoded as `=20`, all were right.
11. **Backslashes and commas in a 2.1 card are read as in 3.0,** though 2.1's only escape is `\;`. With the option, `NOTE:C:\new and \\server\share` gives `C:`, a line break, and `ew and \server\share`. `ORG:Acme, Inc.;Sales` has the two items `Acme` and ` Inc.`, and `1 Main St, Apt 2` in an ADR is written back as two. README.md's limits for the option don't say so.
12. **A fold in a 2.1 card joins two words.** That version folds before a space of the text, and keeps it. With the option, `NOTE:a very long¶ description` gives `a very longdescription`.
13. **An edited value keeps its old CHARSET or ENCODING.** Read `FN;CHARSET=Windows-1252:Jo` without the option, and set it to `Zoë`. It's written as UTF-8 under that CHARSET, and the option reads it back as `ZoÃ«`. In the same way, `id=42` under `QP` reads back as `idB`. README.md leaves this out of what's proved, but doesn't warn of it.
14. **A space beside QUOTED-PRINTABLE hides it,** though 2.1 allows one there. With the option, `NOTE;ENCODING= QUOTED-PRINTABLE:a=¶TEL:1` gives a sound card with the NOTE `a=` and a TEL.
15. **When a BEGIN isn't recognized, `parse_lossy` can call the wrong thing sound,** and report only stray text. With a space before a file's `BEGIN:VCALENDAR`, its events are in `components`, and are written outside any calendar. In Al's card, `AGENT:BEGIN:VCARD¶FN:Bo¶TEL:2¶END:VCARD¶TEL:1` gives a sound Al who has Bo's number and not his own.
16. **One odd name leaves out a whole card,** with a report, even where the line has only one meaning. `TEL; WORK:1`, `TEL;X-Büro:1`, `a.b.TEL:1` and `X-messaging/aim-All:a` are each a `bad_name`, with the option too.
17. **README.md's 2.1 sample puts VERSION:3.0 on a card that can still be in 2.1's syntax,** though README.md says that "a card is written in the later syntax". With the sample's table, `TEL;CELL:1` and `N;CHARSET=UTF-8;QP:=5A=6F=C3=AB` are written unchanged, so a 3.0 reader may show that name encoded.
