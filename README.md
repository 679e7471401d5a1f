# Cassava for Hard Ground

Field officers pool cassava harvests from many farms, and the app shows which varieties hold up on poor land and which need good land.

- **A breeder** chooses a trial's varieties, adds its farms, and assigns each to an officer. If an officer leaves, **Hand over farms** on People passes theirs to someone else.
- **An officer** reports each plot's area and root weight from their phone, or says that it failed.
- **The Checks tab** lists a trial's odd harvests. Its breeder can accept one, ask the officer about it, or set the farm aside.
- **The results** plot each variety against its farm's average yield, with a fitted line (Finlay and Wilkinson's analysis). They show where the lines cross, who leads on the poorer and the richer farms, and how sure that lead is, for all of Nigeria or one zone. The plots can be downloaded as a spreadsheet.

[NOTES.md](NOTES.md) has the rules, including the owner's answers to what the brief leaves open.

## Starting it

    ADMIN_EMAIL=you@example.com ADMIN_PASSWORD=a-long-password stet run --watch

Open http://127.0.0.1:8081, sign in, and press **Load a sample trial** to see a chart of made-up harvests. Invite breeders and officers under People. `stet run` prints the mail that it would send, and needs Node 22.15 or later, as the tests do.

The server also starts with no settings, but then everyone who joins is an officer, and nobody can start a trial. Any admin can demote or disable another.

    stet prove            # proves the claims
    stet test --scripts   # runs the tests, including those of the built server
    stet accept           # records the saved types, after they change

## What's proved

The proofs take Stet's store at its word, and say nothing of a call that panics.

For every change that the server can make:
- A report is added only by the officer who is assigned to that farm, in their own name, with the time and the name that its variety has then.
- No report is changed, and none is erased except a breeder's own in their sample trial. A real trial never becomes a sample.
- From a trial's first report on, no name passes to or from a variety that has reports, and none is forgotten, so that can't be done in steps either. That names match despite case, spacing and invisible characters is only tested. Nothing stops a rename to a name that the trial hasn't used, since it may be a new spelling. That the results then list the earlier names is only tested.
- Only a trial's own breeder or an admin changes the trial, its farms or their farmers' details. No farm moves to another trial.
- A closed trial's plan, farms, reports and checks don't change.
- Only a trial's own breeder or an admin queries or accepts a plot, or sets a farm aside or restores it. Only the farm's officer replies. Each step is in its author's name, with the time, and stays as it is unless its farm is removed.
- A query, a reply or an acceptance is of its plot's newest report. No query is added while one is unanswered, and no reply unless one is.

For reporting:
- While a trial is open, an officer's report on one of its varieties at their own farm is accepted, if they saw what's on record. It's refused if they saw something else. What they entered is saved for that plot, and no other report is touched.
- The chart, the farm's page and corrections all go by each plot's newest report, which is the one whose id sorts last.
- A farm's page has at most 100 entries of its history.

For checking:
- A harvest is found odd exactly when NOTES.md says.
- A query, a reply or an acceptance is saved only if its request names the plot's newest report and newest check. That the page names the ones that it showed is only tested.
- None of those changes a report, and nor does setting a farm aside or restoring it.
- A plot's status is Queried or Accepted exactly when that's its newest check, and no report has come since. It's Answered after a reply, or a query and then a report. Otherwise it's Odd exactly when it's odd and its farm isn't set aside. Making the list, its counts and the spreadsheet from those is only tested.

For a hand-over that's saved. That a fair one goes through, that the dialog shows the farms that its request lists, and that no account changes are only tested:
- Every farm that its request lists as passing was the old officer's, and is now the chosen person's, who isn't disabled.
- Nothing else about those farms changes, and nor does any other farm, or any trial, farmer's details, report or check, or what's set aside.
- No farm is missed. Any that the old officer still has was listed as staying, and is in a closed trial or one that the breeder doesn't run.

For the results that the server sends:
- A harvest's yield is its weight over its area, a failed plot's is zero, and an unreported plot has none. A farm's average is the mean of its plots' yields. Both are to the nearest kg/ha.
- The farms in the chart are exactly the trial's farms that have every plot reported and aren't set aside, each with its own yields, failed plots and state. Those that are set aside are named, and the rest are counted as waiting, in their own states. So every farm is counted once.
- While any farm is set aside, the results also have the farms that the chart would have if none were.
- An officer isn't sent how many plots are still to be checked.

For what the page works out from those. Fitting the lines and their margins is only tested, so these proofs take both as given:
- A zone's results have just that zone's farms, whether charted, waiting, set aside or to be checked, and a variety's count of failed plots is its own.
- The lines run from the poorest farm to the richest. They're left out only if no two farms differ by 0.1 t/ha.
- Each headline names exactly the varieties whose lines are highest at its end, including all that tie, and for just as far as they stay so. The ranges in the strip under the chart are exact in the same way.
- A headline has a gap exactly when some rival's line is above zero there, and that gap is never larger than the leader's own figure.
- The slider's ranking has every variety once, from the highest line to the lowest.
- Two lines are listed as crossing if they change places between the poorest and the richest farm, at zero or above. They aren't if they don't change places, or do so 0.05 t/ha or more below zero. In between is an allowance for rounding, whose size is only tested. Each crossing is listed once, in order, and is right to 1 kg/ha.
- Each of the five verdicts is given exactly when NOTES.md says. A variety that "does well throughout" is nowhere 0.05 t/ha below the average, and one that "trails throughout" is nowhere that far above it.
- A lead is "clear" exactly when it isn't shared, and it has a margin against every rival that it's beyond. There's a margin exactly when five farms had some roots of one of the two varieties, and two averages differ by 0.1 t/ha whichever farm is left out. If they don't, both headlines have "too few farms".

For privacy:
- A farmer's details, a farm's full reports, and the words of its questions, replies and reasons can be opened by four functions, which refuse anyone but a breeder or that farm's officer.
- A fifth gives a trial's outcomes without the notes, and refuses anyone but a breeder or an officer who has a farm in it.

## What's checked on every change

These aren't proved. The server tests them as it runs, and saves nothing if one fails.
- A new report's id sorts after those of its plot's earlier reports. So does a new check's, and that of a farm's setting aside or restoring.
- Every farm's trial exists, and every check's farm. Every report is for a farm and a variety of the trial that it names, which the proofs about names and closed trials rely on.
- A farm isn't given a name that another in its trial has.
- Only a breeder sets someone else's name.

## What's only tested

- Fitting the lines and both 95% margins, against a whole-number model that fits again without each farm, on generated harvests. The slope and R² are compared with figures that were worked out separately. Seeded trials of two equal varieties check that chance seldom gives a clear lead.
- That leaving out any one farm never puts a rival ahead of a clear leader, on generated trials.
- That what an officer types stays with its variety's name, over generated changes of plan.
- The page: its tables, headline, chart and spreadsheet are read back and compared. That covers putting the proved answers into words and names, a leader's share of the farms, that each listed crossing has its ring, and who would lead with no farm set aside.
- That nothing is drawn over a line, and that the strip's figures are whole or hidden. How easy a crowded chart is to read was only judged from pictures.
- The order of the names on My farms and in a hand-over's dialog.
- Which zone each state is in, and that a farm's history has every report and check, in order.
- That no query passes a secret on, by comparing an outsider's replies with and without it. That includes whether a plot on someone else's farm was queried, answered or accepted.
- That other allowed changes go through, and that refusals say why. Generated runs of reports, checks, renames, reassignments, hand-overs and crashes are compared with a plain model, in src/routes.tests.
- Out-of-date screens, changes that are sent at once, lost replies, crashes, and on the built server, 500 farms and a trial that was saved before there were checks.

A margin treats the farms as independent and their averages as exact. It allows for how far single farms sway the lead, but that doesn't wholly make up for harvests scattering more on rich land. On 20 farms that average about 5 to 45 t/ha, with plots that scatter by a fifth of their yield, one of two equal varieties still gets a "clear lead" on richer farms in about 9% of trials, and not 5%. Nor is it widened for the number of rivals, so take a narrow "clear lead" as a reason to test further.

Saving needs a connection, though a half-typed report is kept on the phone.

## Finding your way

| Where | What |
|-|-|
| share/ | The plan, a plot's outcome, the yields and which are odd, for both the server and the page |
| src/state.stet, rules.stet, access.stet | What's saved, how it may change, and who may see it |
| src/statuses.stet | Whether a plot is answered, odd, queried or accepted |
| src/trials.stet, farms.stet, plots.stet, checks.stet, asides.stet, handovers.stet, results.stet | What the page calls. The .tests files beside them also drive the page |
| site/src/analysis/ | The lines, crossings, leaders and margins |
| site/src/results/ | The results screen and its chart |

The page uses Stet's look, data tables, dialogs, tabs, menus, toasts, tooltips and combobox. Stet has no part for charts, so that's drawn here in SVG. The data table's editable grid is left out, since a plot's report is a choice with its own fields, and is mostly entered on a phone. The Checks tab has cards and not a data table, since its order is fixed, and each plot has a question, an answer and a form. A hand-over's farms are plain lists under their trials, since they're only there to be read. A state or a zone is picked with the browser's own select, since those lists are short and fixed.

## Putting it online
Stet's pages are experimental, and `stet doc KNOWN.pages` lists their known bugs.

For a hosting service, run `stet release --verify --target x86_64-linux-gnu` and then `stet deploy docker`, which adds a Dockerfile and out/backup. Ship everything in out/, and give it these settings. `stet doc DEPLOY BACKUPS` has the rest.
- HOST=0.0.0.0 serves other machines, and PORT is 8080 by default. HOSTS lists the names that people call it by, separated by commas, such as notes.example.com or a router's nas.lan or nas.fritz.box. The server refuses any other, apart from an address or a local name such as localhost.
- STET_BEHIND_PROXY=https says that a proxy in front of it handles TLS. With no proxy, as on a local network, set it to `none`. Passwords and cookies then travel unencrypted.
- DATA is the folder that it saves in, which has to be on a disk that lasts. After the first start, set DATA_THERE=1, so that it won't start empty if that disk is missing. Back it up with `out/backup --from FOLDER --to NEW_FOLDER`, and never with cp.
- ADMIN_EMAIL and ADMIN_PASSWORD add an admin. Use an address that's yours, since its mail can reset the password. If no admin can sign in, a new address adds another.
- SMTP is the mail relay's HOST:PORT, and SMTP_LOGIN is user:password@HOST if it needs a login. MAIL_FROM is the sender's address, and SITE_URL is where a mail's links lead.
