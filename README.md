# Cassava for Hard Ground

Field officers pool cassava harvests from many farms, and the app shows which varieties hold up on poor land and which need good land.

- **A breeder** chooses a trial's varieties, adds its farms, and assigns each to an officer. If an officer leaves, **Hand over farms** on People passes theirs to someone else.
- **An officer** reports each plot's area and root weight from their phone, or says that it failed.
- **The Checks tab** lists a trial's odd harvests. Its breeder can accept one, ask the officer about it, or set the farm aside.
- **The results** plot each variety against its farm's average yield, with a fitted line (Finlay and Wilkinson's analysis). They show where the lines cross, who leads on the poorer and the richer farms, and how sure that lead is, for all of Nigeria or one zone. The plots can be downloaded as a spreadsheet.

[NOTES.md](NOTES.md) has the rules, including the owner's answers to what the brief leaves open.

## Starting it

    ADMIN_EMAIL=you@example.com ADMIN_PASSWORD=a-long-password stet run --watch

Open http://127.0.0.1:8081, sign in, and press **Load a sample trial** to see a chart of made-up harvests. Invite breeders and officers under People. `stet run` prints the mail that it would send, and needs Node 22.15 or later, as the tests do.

The server also starts with no settings, but then everyone who joins is an officer, and nobody can start a trial. Any admin can demote or disable another.

    stet prove            # proves the claims
    stet test --scripts   # runs the tests, including those of the built server
    stet accept           # records the saved types, after they change

## What's proved

The proofs take Stet's store and sign-in at their word, and say nothing of a call that panics. Three things that the rules below rely on are only tested:
- **Roles.** The proofs take each person's role as given. They don't cover who may invite someone, disable them or change their role.
- **The screens.** The proofs cover what the server does with a request, and the page's calculations. They don't cover that a screen sends what the person saw and chose, or calculates from the right farms and shows the answer.
- **That an allowed change goes through,** and is saved as it was asked, except where a rule says so.

### Every change
- Only a farm's officer adds a report to it. The report has their name, the time, and the name that its variety has then.
- No report is changed. None is erased, except a breeder's own in their sample trial, and a real trial never becomes a sample.
- From a trial's first report on, no name passes from one variety to another if either has reports, even in several steps. A variety can still take a name that the trial hasn't used. That the results list its earlier names, and that names match despite case, spacing and invisible characters, is only tested.
- Only a trial's own breeder or an admin changes the trial, its farms or their farmers' details. No farm moves to another trial.
- A closed trial's plan, farms, reports and checks don't change.

### Reports
- While a trial is open, an officer's report on their own farm is saved if it starts from what's on record for that plot, and is refused if it doesn't. It's saved as they entered it, and no other report is touched.
- The chart, the farm's page and corrections all go by each plot's newest report. That a new report counts as the newest is checked on every change.
- A farm's page has at most 100 entries of its history.

### Checks
- A harvest is found odd exactly when NOTES.md says.
- Only a trial's own breeder or an admin queries or accepts a plot, or sets a farm aside or restores it. Only the farm's officer replies.
- Each of those steps has its author's name and the time, and stays as it is unless its farm is removed. None of them changes a report.
- A query, a reply or an acceptance is refused if the plot has a newer report or check than the one that it was made on.
- A plot has one unanswered query at most, and takes a reply only while it has one.
- A plot is Queried or Accepted exactly when that's its newest check, and no report has come since. It's Answered after a reply, or after a query and then a report. Otherwise it's Odd exactly when its harvest is odd and its farm isn't set aside. Making the Checks tab, its counts and the spreadsheet from those statuses is only tested.

### Hand-overs
Whenever a hand-over is saved:
- Every farm that it lists as passing was the old officer's, and is now the chosen person's, who isn't disabled.
- Nothing else about those farms changes, and nor does any other farm, trial, report or check. That no account changes is only tested.
- No farm is missed. Any that the old officer still has was listed as staying, and is in a closed trial or in another breeder's.

### Yields, and the farms in the chart
- A harvest's yield is its weight over its area, a failed plot's is zero, and an unreported plot has none. A farm's average is the mean of its plots' yields. Both are to the nearest kg/ha.
- A farm is in the chart exactly when every plot there is reported and it isn't set aside. It has its own yields, failed plots and state.
- Every other farm is either named as set aside or counted as waiting, so each is counted once.
- The farms used for "With no farm set aside" are exactly those that have every plot reported. Who would lead then is only tested.
- A zone's results have just that zone's farms, and a variety's count of failed plots is its own.
- An officer's results don't say how many plots are still to be checked.

### Lines and leaders
Fitting the lines and working out their margins are only tested. These rules start from those margins, and from the lines with their ends rounded to 1 kg/ha.
- The lines run from the poorest farm to the richest. They're left out only if no two farms' averages differ by 0.1 t/ha.
- Each headline names exactly the varieties whose lines are highest at its end, including all that tie, and says just how far that lasts. The strip under the chart does the same for every range of farms.
- A headline gives a gap exactly when some rival's line is above zero there. That gap is never larger than the leader's own figure.
- A lead is "clear" exactly when it isn't shared, it's beyond its margin against every rival, and its variety gave more than every rival on the farms that it covers. So no variety has a clear lead on farms where another gave as much on average.
- A lead has "Harvests disagree" exactly when only that last condition fails. It then has the rival that gave the most on those farms, or the first in the plan of those that tie, and the two varieties' means there.
- There's a margin against a rival exactly when five farms had some roots of one of the two varieties, and two farms' averages still differ by 0.1 t/ha whichever farm is left out. Without one, the headline has "Too few farms to be sure".
- The slider's ranking has every variety once, from the highest line to the lowest.
- Two lines are listed as crossing if they change places at zero or above. They aren't if they never change places, or do so 0.05 t/ha or more below zero. Between those two is an allowance for rounding, which is only tested.
- Each crossing is listed once, in order, and is within 1 kg/ha of where the two lines meet. If they're nearly parallel, rounding their ends can move that place by 0.1 t/ha or more.
- Each of the five verdicts is given exactly when NOTES.md says. A variety that "does well throughout" is nowhere 0.05 t/ha below the average, and one that "trails throughout" is nowhere that far above it.

### Privacy
- The server reads farmers' details, the notes on reports, and the words of questions, replies and reasons only for a breeder, or for the officer of the farm that's asked about.
- The exception is in gathering a trial's harvests, which leaves the notes out. That's only for a breeder, or an officer who has a farm in the trial.
- That an officer is then sent only their own farm's details and history, and that nothing private is passed on to anyone else, is only tested.

## What's checked on every change

These aren't proved. The server tests them as it runs, and saves nothing if one fails.
- A new report's id sorts after those of its plot's earlier reports. So does a new check's, and that of a farm's setting aside or restoring.
- Every farm's trial exists, and every check's farm. Every report is for a farm and a variety of the trial that it names, which the proofs about names and closed trials rely on.
- A farm isn't given a name that another in its trial has.
- Only a breeder sets someone else's name.

## What's only tested

- Fitting the lines and both 95% margins, against a whole-number model that fits again without each farm, on generated harvests. The slope and R² are compared with figures that were worked out separately. Seeded trials of two equal varieties check that chance seldom gives a clear lead.
- That leaving out any one farm never puts a rival ahead of a clear leader, on generated trials.
- That the farms which a headline counts are those that its harvests are compared on, and the wording of those means.
- That what an officer types stays with its variety's name, over generated changes of plan.
- The page: its tables, headline, chart and spreadsheet are read back and compared. That covers putting the proved answers into words and names, a leader's share of the farms, that each listed crossing has its ring, and who would lead with no farm set aside.
- That nothing is drawn over a line, and that the strip's figures are whole or hidden. How easy a crowded chart is to read was only judged from pictures.
- That Add farms holds what was last entered, and saves each farm as it stood, over generated entries with late and lost replies.
- That a person's whole address is on a phone's screen wherever they're picked, and that no name there has an at sign, over generated names in Chromium.
- That Edit farm names a farm's new officer, and never shows an id, when two people's choices cross.
- That an Accept which someone else's change has just moved accepts nothing, over generated changes in Chromium.
- The order of the names on My farms and in a hand-over's dialog.
- Which zone each state is in, and that a farm's history has every report and check, in order.
- That no query passes a secret on, by comparing an outsider's replies with and without it. That includes whether a plot on someone else's farm was queried, answered or accepted.
- That other allowed changes go through, and that refusals say why. Generated runs of reports, checks, renames, reassignments, hand-overs and crashes are compared with a plain model, in src/routes.tests.
- Out-of-date screens, changes that are sent at once, lost replies, crashes, and on the built server, 500 farms and a trial that was saved before there were checks.

A margin treats the farms as independent and their averages as exact. It allows for how far single farms sway the lead, but that doesn't wholly make up for harvests scattering more on rich land. On 20 farms that average about 5 to 45 t/ha, with plots that scatter by a fifth of their yield, one of two equal varieties still gets a "clear lead" on richer farms in about 9% of trials, and not 5%. Nor is it widened for the number of rivals, so take a narrow "clear lead" as a reason to test further.

A straight line can flatter a variety that levels off, and "Harvests disagree" won't always catch that. It only compares means over all the farms that a headline counts, so a clear leader may have yielded less on some of them, and its figure may be well above anything that it gave there. The table's verdicts have no margin, and aren't checked against the harvests, so that same variety can still "hold up on poor land". Look at the chart's marks before recommending one.

Only an address says who someone is, and the app doesn't warn of one that looks like another, such as with a Cyrillic letter or a longer domain. Where nobody is being picked, as in a farm's heading or history, people go by their names alone.

Saving needs a connection, though a half-typed report is kept on the phone.

## Finding your way

| Where | What |
|-|-|
| share/ | The plan, a plot's outcome, the yields and which are odd, for both the server and the page |
| src/state.stet, rules.stet, access.stet | What's saved, how it may change, and who may see it |
| src/statuses.stet | Whether a plot is answered, odd, queried or accepted |
| src/trials.stet, farms.stet, plots.stet, checks.stet, asides.stet, handovers.stet, results.stet | What the page calls. The .tests files beside them also drive the page |
| site/src/analysis/ | The lines, crossings, leaders and margins |
| site/src/results/ | The results screen and its chart |

The page uses Stet's look, data tables, dialogs, tabs, menus, toasts, tooltips and combobox. Stet has no part for charts, so that's drawn here in SVG. The data table's editable grid is left out, since a plot's report is a choice with its own fields, and is mostly entered on a phone. The Checks tab has cards and not a data table, since its order is fixed, and each plot has a question, an answer and a form. A hand-over's farms are plain lists under their trials, since they're only there to be read. A person is picked with the plain combobox, and not its SelectField or SearchableSelect, whose rows have just one text, so that a name could push the address out of sight. A state or a zone is picked with the browser's own select, since those lists are short and fixed.

## Putting it online
Stet's pages are experimental, and `stet doc KNOWN.pages` lists their known bugs.

For a hosting service, run `stet release --verify --target x86_64-linux-gnu` and then `stet deploy docker`, which adds a Dockerfile and out/backup. Ship everything in out/, and give it these settings. `stet doc DEPLOY BACKUPS` has the rest.
- HOST=0.0.0.0 serves other machines, and PORT is 8080 by default. HOSTS lists the names that people call it by, separated by commas, such as notes.example.com or a router's nas.lan or nas.fritz.box. The server refuses any other, apart from an address or a local name such as localhost.
- STET_BEHIND_PROXY=https says that a proxy in front of it handles TLS. With no proxy, as on a local network, set it to `none`. Passwords and cookies then travel unencrypted.
- DATA is the folder that it saves in, which has to be on a disk that lasts. After the first start, set DATA_THERE=1, so that it won't start empty if that disk is missing. Back it up with `out/backup --from FOLDER --to NEW_FOLDER`, and never with cp.
- ADMIN_EMAIL and ADMIN_PASSWORD add an admin. Use an address that's yours, since its mail can reset the password. If no admin can sign in, a new address adds another.
- SMTP is the mail relay's HOST:PORT, and SMTP_LOGIN is user:password@HOST if it needs a login. MAIL_FROM is the sender's address, and SITE_URL is where a mail's links lead.
