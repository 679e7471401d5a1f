# Reviews

## 2027-01-09, of 91d0538

Three bugs were found, all on the page. None loses data or gives a wrong result in the chart.

### Bugs, worst first

**1. A stranger can pass for a known officer where a breeder picks who gets farms.**
- Input: Bola is an officer, at bola@example.com. A stranger joins as stranger@example.org, with the name `Bola  (bola@example.com)`, which has two spaces after Bola, followed by 76 em spaces (U+2003). On a phone 360 px wide, Bisi opens Hand over farms for Musa, types "Bola", taps the first match and confirms.
- Right: Bisi can see whose account she is choosing. Anyone can join under any name, so the confirmed address is all that she has to go by, and a farmer's details are only for breeders and the officer that they meant.
- Seen: the list has two rows that both read "Bola (bola@example.com)", and the stranger's is first. Their real address is off the screen, in the list and then in the field. The message is "1 farm passed from Musa to Bola (bola@example.com)". The stranger is now the farm's officer, and gets the farmer's name and phone. Only the table on People shows the real address. The stranger has to know an officer's name and address. A farm's own form offers the same rows.

**2. A click can accept a harvest that the breeder hasn't seen.**
- Input: on Farm 2, A, B and C gave 800, 840 and 1,240 kg, each from 200 m². On Farm 1, A and B gave 360 and 380 kg. Bisi's Checks tab lists just "Farm 2: C", and she is moving the mouse to its Accept. The officer reports 3,900 kg for Farm 1's C, a slip for 390. Bisi's pointer arrives and clicks 0.2 s after the list is redrawn.
- Right: Farm 2's plot is accepted, or nothing is. NOTES.md says that nobody accepts a plot without having seen its newest report.
- Seen: Farm 1's card had taken that place, so its 195 t/ha was accepted in Bisi's name, with no message. It left the list, and is in the chart. The moment is short: a pointer that was already resting on the button was stopped with a notice, and so were taps on a phone.

**3. When a farm's officer changes during an edit, the form names them by their account's id.**
- Input: Bisi opens Edit farm on Ada's Farm 2, and picks Musa. An admin hands Ada's farms to Bola. Bisi presses Save farm.
- Right: the form says that the officer is now Bola, since it asks her to choose between "Keep mine" and "Use theirs".
- Seen: "This changed to “m0668a13e0fe788ead1fb3ef2f1697d3a” while you were editing." Both buttons then do the right thing.

### For the owner to decide
NOTES.md or README.md allows each of these, but it could hurt someone.
- **A leaver's farms can be left with nobody to report on them.** Bisi disabled Ada and handed over her farms. One in Chidi's trial stayed, and Bisi was told so, but Chidi wasn't. His Farms tab and the farm's page still name Ada, with no sign that she is disabled. Likewise, once a closed trial is reopened, its questions wait for her. This bears on the open questions in NOTES.md.
- **An officer who has been made a breeder has no Hand over farms,** even for an admin, though they keep their farms.
- **Letters that look alike get round the rule on names.** With reports on A and B, A was renamed to Cyrillic В and B to Cyrillic А, so the two seem to have swapped harvests. Only the line "Renamed since reports began" shows it.
- **A farm with reports can be moved to another state,** and so to another zone's results, and its history doesn't say so.
- **Chance gives a "Clear lead" in more than 5% of trials** of two equal varieties. README.md says about 9% on richer farms. A simulation of the rule, with 20 farms spread evenly from 5 to 45 t/ha, gave 6%.

### What was tried, and held
- On the built server, with 2,000 farms of 8 varieties: a visitor, another officer and another breeder; forged lists of farms; six hand-overs at once; seven kills around a hand-over, each followed by the same request; and two admins disabling each other at once. Each hand-over was whole, and the results didn't change. In Chromium, each screen that was timed opened in under 2 s.
- The page's leaders, badges and crossings on 80 random trials with ties, failures and extreme yields, against exact fractions. They differed only in four trials' crossings, of lines so close together that rounding their ends decides it.
- The hand-over's dialog, with the list changing while it was open, hidden, offline or waiting on a restart, and with a late request, a double click and a half-typed name.
- A half-typed report or reply through a reload, a hand-over and back, a closed trial and a rename. Double clicks and taps on Accept.
- Numbers with commas, blank and invisible names, odd phone numbers and addresses of pages, and names like formulas or dates in the spreadsheet.
