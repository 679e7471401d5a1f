# Reviews

Bugs 1 to 4 below have since been fixed, and the second review's false "Clear lead" now reads "Harvests disagree". The owner has left the other points as they are.

## 2027-01-09, of 91d0538

Three bugs were found, all on the page. None loses data or gives a wrong result in the chart.

### Bugs, worst first

**1. A stranger can pass for a known officer where a breeder picks who gets farms.**
- Input: Bola is an officer, at bola@example.com. A stranger joins as stranger@example.org, with the name `Bola  (bola@example.com)`, which has two spaces after Bola, followed by 76 em spaces (U+2003). On a phone 360 px wide, Bisi opens Hand over farms for Musa, types "Bola", taps the first match and confirms.
- Right: Bisi can see whose account she is choosing. Anyone can join under any name, so the confirmed address is all that she has to go by, and a farmer's details are only for breeders and the officer that they meant.
- Seen: the list has two rows that both read "Bola (bola@example.com)", and the stranger's is first. Their real address is off the screen, in the list and then in the field. The message is "1 farm passed from Musa to Bola (bola@example.com)". The stranger is now the farm's officer, and gets the farmer's name and phone. Only the table on People shows the real address. The stranger has to know an officer's name and address. A farm's own form offers the same rows.

**2. A click can accept a harvest that the breeder hasn't seen.**
- Input: on Farm 2, A, B and C gave 800, 840 and 1,240 kg, each from 200 m². On Farm 1, A and B gave 360 and 380 kg. Bisi's Checks tab lists just "Farm 2: C", and she is moving the mouse to its Accept. The officer reports 3,900 kg for Farm 1's C, a slip for 390. Bisi's pointer arrives and clicks 0.2 s after the list is redrawn.
- Right: Farm 2's plot is accepted, or nothing is. NOTES.md says that nobody accepts a plot without having seen its newest report.
- Seen: Farm 1's card had taken that place, so its 195 t/ha was accepted in Bisi's name, with no message. It left the list, and is in the chart. The moment is short: a pointer that was already resting on the button was stopped with a notice, and so were taps on a phone.

**3. When a farm's officer changes during an edit, the form names them by their account's id.**
- Input: Bisi opens Edit farm on Ada's Farm 2, and picks Musa. An admin hands Ada's farms to Bola. Bisi presses Save farm.
- Right: the form says that the officer is now Bola, since it asks her to choose between "Keep mine" and "Use theirs".
- Seen: "This changed to “m0668a13e0fe788ead1fb3ef2f1697d3a” while you were editing." Both buttons then do the right thing.

### For the owner to decide
NOTES.md or README.md allows each of these, but it could hurt someone.
- **A leaver's farms can be left with nobody to report on them.** Bisi disabled Ada and handed over her farms. One in Chidi's trial stayed, and Bisi was told so, but Chidi wasn't. His Farms tab and the farm's page still name Ada, with no sign that she is disabled. Likewise, once a closed trial is reopened, its questions wait for her. This bears on the open questions in NOTES.md.
- **An officer who has been made a breeder has no Hand over farms,** even for an admin, though they keep their farms.
- **Letters that look alike get round the rule on names.** With reports on A and B, A was renamed to Cyrillic В and B to Cyrillic А, so the two seem to have swapped harvests. Only the line "Renamed since reports began" shows it.
- **A farm with reports can be moved to another state,** and so to another zone's results, and its history doesn't say so.
- **Chance gives a "Clear lead" in more than 5% of trials** of two equal varieties. README.md says about 9% on richer farms. A simulation of the rule, with 20 farms spread evenly from 5 to 45 t/ha, gave 6%.

### What was tried, and held
- On the built server, with 2,000 farms of 8 varieties: a visitor, another officer and another breeder; forged lists of farms; six hand-overs at once; seven kills around a hand-over, each followed by the same request; and two admins disabling each other at once. Each hand-over was whole, and the results didn't change. In Chromium, each screen that was timed opened in under 2 s.
- The page's leaders, badges and crossings on 80 random trials with ties, failures and extreme yields, against exact fractions. They differed only in four trials' crossings, of lines so close together that rounding their ends decides it.
- The hand-over's dialog, with the list changing while it was open, hidden, offline or waiting on a restart, and with a late request, a double click and a half-typed name.
- A half-typed report or reply through a reload, a hand-over and back, a closed trial and a rename. Double clicks and taps on Accept.
- Numbers with commas, blank and invisible names, odd phone numbers and addresses of pages, and names like formulas or dates in the spreadsheet.

## 2027-01-09, second review, of 5f37f2e

This looked where the first didn't, and found one more bug. The code hasn't changed since, so the three above weren't tried again.

### Bug

**4. On a slow connection, Add farms goes back to an earlier farm's state and officer.**
- Input: in one Add farms dialog, Bisi adds Uromi, in Edo, for Bola. She then fills in Bichi, in Kano, for Ada, presses Enter in Farm name, and starts typing the next name, Rano, before the reply has come. She adds its farmer's name and phone, and presses Enter.
- Right: Rano is in Kano and is Ada's. The dialog keeps the last farm's state and officer, and does so here if she waits for the reply.
- Seen: the two fields changed to Edo and Bola as she typed, with no message. Rano was saved that way, so it's in South South and not North West, and Bola gets its farmer's name and phone, while Ada doesn't have it. The wrong values are on the screen before she saves, but she has no reason to look at them again. It happened in all five tries in Chromium, on the built server, with delays of 0.3 to 2 s. If she types ahead after the dialog's first farm, both fields are emptied instead.

### For the owner to decide
No rule forbids these, but each could hurt someone.
- **A variety that yields less on every farm can have a "Clear lead" on poorer farms.** On 20 farms, A gave 6, 8, 10 and so on to 44 t/ha. B gave 0.5 less, but never over 20. B is named as the leader on poorer farms, by 5.9 ± 5.7, and "Holds up on poor land", while A "Needs good land". At the poorest farm their lines give 8.7 and 2.8, where the harvests were 5.5 and 6. With 40 such farms it's 6.5 ± 3.6, so more farms don't help. A straight line does this to a variety that levels off, and only the chart's marks show it.
- **The table's verdicts have no margin.** With just two farms, which gave 21 and 19 t/ha, and 19 and 21.2, A "Holds up on poor land" and B "Needs good land". Only the headlines say "Too few farms to be sure".
- **A report that couldn't be sent shows only on its farm's page.** Ada corrected 5 kg to 15 with no signal, Save failed, and she closed the tab. My farms then said "Every plot is reported.", with no reminder. Once the farm had passed to Bola, she couldn't read what she had typed.
- **A trial's tabs drop what's typed, with no notice.** Unsaved changes under Settings, or a question on Checks, are gone after a look at Farms. Leaving Settings by the top bar and pressing Back keeps them.
- **Some names can't be told apart.** Two officers called Musa Bello are one choice in the Farms tab's filter. The lines of IITA-TMS-IBA980581, IITA-TMS-IBA980505 and IITA-TMS-IBA070593 are all labeled "IITA-TMS-IB…", so only their colors differ.

### What was tried, and held
- Accounts: inviting an address that's taken or outranks the inviter, joining with an invited one, links that had expired or whose owner was disabled or withdrawn, 120 invitations in a row, ADMIN_EMAIL set to a member's address, and a demotion or a disabling under an open screen.
- A half-typed report through a sign-out, another person's sign-in, 40 days and another phone's report. Typing while it was being saved, and numbers in other languages and digits.
- Two people editing one plan or one farm. New trial and the sample with double clicks, and lost, late and repeated requests.
- The Farms tab's sorting, search, filters and download, and the results on a phone in the dark theme, with 8 varieties that had names such as `__proto__` and `</script>`.
- The server's clock set back across a restart, its data file cut short, and a second server on the same folder. The last two refuse to start, and say why.
- 100 officers each asking for changes about once a second, on four trials of 500 farms and 8 varieties. Saving a report and reading it back took under 10 ms.
