# Cassava for Hard Ground

This web app helps a cassava breeder find out which varieties hold up on poor land and which need good land.

The breeder chooses a few varieties to grow side by side on farms across Nigeria, and assigns each farm to a field officer. At harvest, the officer reports each plot's area and root weight from a phone. The app takes a farm's average yield as the measure of how good its land was, and fits a line for each variety against that (Finlay and Wilkinson's analysis). Two headlines then say which variety leads on the poorer farms and which on the richer, and how sure each lead is.

[NOTES.md](NOTES.md) has the rules in detail, with the owner's answers to what [the brief](SPEC.md) leaves open.

## Running a trial

You need Stet, and Node 22.15 or later. Start the server from this folder.

    ADMIN_EMAIL=you@example.com ADMIN_PASSWORD=a-long-password stet run --watch

1. Open http://127.0.0.1:8081, and sign in with that address and password. You are now an admin, who can do all that a breeder can.
2. Press **New trial**. Call it `First trial`, enter `Hardy` as the first variety and `Bounty` as the second, and press **Start trial**.
3. Press **Add farms**. For each farm in the table below, type its name, choose its state and press **Add farm**. Before you add the first, type `Admin` under Field officer and pick yourself from the list, since only a farm's officer can report on it. The dialog keeps you for the rest. Press **Done** after the last.
4. Press **My farms**, and open a farm. Press **Report** on each of its two plots, enter an area of `100` m² and the root weight from the table, and press **Save**. Do the same for the other four farms.
5. Press **Trials**, and open First trial.

| Farm | State | Hardy (kg) | Bounty (kg) |
|-|-|-:|-:|
| Zuru | Kebbi | 60 | 30 |
| Mokwa | Niger | 100 | 80 |
| Gboko | Benue | 150 | 150 |
| Agbor | Delta | 190 | 220 |
| Ikom | Cross River | 240 | 310 |

The results say "5 farms are in the chart.", and show these two headlines above it.

> **Leads on poorer farms** · Clear lead
>
> **Hardy**
>
> Highest where farms average under 13.0 t/ha: 2 of 5 farms.
>
> At the poorest farm's average of 4.5 t/ha, its line gives 6.4. That's 3.7 ± 3.2 more than Bounty.

> **Leads on richer farms** · Clear lead
>
> **Bounty**
>
> Highest where farms average over 13.0 t/ha: 3 of 5 farms.
>
> At the richest farm's average of 27.5 t/ha, its line gives 30.7. That's 6.4 ± 4.0 more than Hardy.

So Hardy is ahead on land that gives under 13 tonnes a hectare, and Bounty on land that gives more. The figure after ± is the gap's 95% margin. Each lead is clear because its gap is beyond that margin, and its variety really did yield more on those farms. Otherwise the badge would say "Too close to call", "Harvests disagree" or "Too few farms to be sure".

In a real trial, you would invite the officers and other breeders under **People**. `stet run` prints the mail that it would send them. The app can also do these things.
- The results can be narrowed to one zone, and the **Farms** tab downloads the plots as a spreadsheet.
- The **Checks** tab lists odd harvests. The trial's breeder can accept one or ask the officer about it, or set its farm aside on the farm's page.
- If an officer leaves, **Hand over farms** on People passes their farms to someone else.
- **Load a sample trial**, under Trials, makes a larger trial from made-up harvests.

## Limits

**Reading the results**
- A margin treats the farms as independent and their averages as exact, and isn't widened for the number of rivals. Nor does it wholly make up for harvests scattering more on rich land. On 20 farms that average about 5 to 45 t/ha, with plots that scatter by a fifth of their yield, one of two equal varieties gets a clear lead on richer farms in about 9% of trials, and not 5%. So take a narrow clear lead as a reason to test further.
- A straight line can flatter a variety that levels off, and "Harvests disagree" won't always catch that. It only compares means over all the farms that a headline counts, so a clear leader may have yielded less on some of them, and its figure may be well above anything that it gave there.
- The table's verdicts have no margin, and aren't checked against the harvests, so that same variety can still "hold up on poor land". Look at the chart's marks before recommending one.
- If two lines are nearly parallel, rounding their ends can move their crossing by 0.1 t/ha or more.
- Long names are cut off at the lines' ends in the chart, so two that begin alike may differ there only in color.

**Names and people**
- Only an address says who someone is, and the app doesn't warn of one that looks like another, such as with a Cyrillic letter or a longer domain. Where nobody is being picked, as in a farm's heading or history, people go by their names alone.
- Look-alike letters also get round the rule that varieties can't trade names. Only the line "Renamed since reports began" shows it.
- A trial's screens don't show that an officer is disabled. Only People does.
- An officer who becomes a breeder keeps their farms, but has no Hand over farms. Those have to be reassigned one at a time.
- Any admin can demote or disable another.

**Saving**
- Saving needs a connection, though a half-typed report is kept on the phone. A report that couldn't be sent shows only on its farm's page, and My farms has no reminder of it.
- Changing a trial's tab drops unsaved typing, such as a change under Settings or a question on Checks.

Stet's support for web pages is itself experimental.

## What's proved

The proofs cover what the server does with a request, and the page's calculations. They take Stet's store, its sign-in and each person's role as given, and say nothing of a call that panics. Most say what can't happen, and not that an allowed change goes through.

- **Who changes what.** Only a farm's officer reports on it or replies to a query. Only a trial's own breeder or an admin changes the trial, its farms or their farmers' details, queries or accepts a plot, or sets a farm aside or restores it. No farm moves to another trial, and nothing in a closed trial changes until it's reopened.
- **The record.** Each report, check (a query, a reply or an acceptance), setting aside and restoring has its author and its time, and is never changed. No report is erased, except a breeder's own in their sample, and a real trial never becomes a sample. A report has the name that its variety had then, and from a trial's first report on, no name passes between two varieties if either has reports.
- **Reports.** In an open trial, an officer's report on their own farm is saved as entered if it starts from what's on record, and is refused if it doesn't. The chart, the farm's page and corrections go by each plot's newest report.
- **Checks.** A harvest is odd exactly when NOTES.md says, and a plot's status follows from that, its newest report and check, and whether its farm is set aside. A check is refused if the plot has a newer report or check than the one that it was made on. A plot has one unanswered query at most.
- **Hand-overs.** One that's saved gives every farm that it lists as passing to the chosen person, who isn't disabled, and changes no other farm, trial, report or check. Any farm that stays was listed as staying, and is in a closed trial or another breeder's.
- **The farms in the chart.** A yield is weight over area, or zero for a failed plot, and a farm's average is the mean of its yields, both to the nearest kg/ha. A farm is in the chart, with its own yields, exactly when every plot is reported and it isn't set aside. Every other farm is counted once, as waiting or set aside. A zone has just its own farms.
- **Leaders.** Given the fitted lines, with their ends rounded to 1 kg/ha, and their margins, each headline names exactly the highest lines at its end, says how far that lasts, and gives no gap larger than the leader's own figure. Its badge, and each variety's verdict, follow the rules in NOTES.md. So no variety has a clear lead on farms where another gave as much on average.
- **Crossings.** Of those lines, two that change places at zero or above are listed once, in order, within 1 kg/ha of where they meet. Two that never do, or that do so 0.05 t/ha or more below zero, aren't listed.
- **Privacy.** The server opens farmers' details, notes, questions, replies and reasons only for a breeder, or for the officer of the farm that's asked about. The exception is in gathering a trial's harvests, which leaves the notes out, and is only for a breeder or an officer in that trial.

A few more rules aren't proved, but are checked on every change, which isn't saved if one fails. A new report, check, setting aside or restoring counts as the newest. Nothing is left without its trial, its farm or its variety, which the proofs about names and closed trials rely on. A trial's farms have different names, and only a breeder sets someone else's name.

## What's only tested

- **Fitting the lines and working out their margins.** Both are compared with a whole-number model, on generated harvests. Generated trials also check how often chance gives a clear lead, and that leaving out one farm never puts a rival ahead of a clear leader.
- **The screens.** Tests check that each sends what the person saw and chose, calculates from the right farms and shows the answer. That includes the headlines' words, who would lead with no farm set aside, the Checks tab, the spreadsheet, the pickers, and screens that are out of date. One test types in the trial above. How easy a crowded chart is to read was only judged from pictures.
- **Roles and privacy.** Tests cover who may invite or disable someone or change their role, and that nothing private reaches anyone else.
- **That allowed changes go through,** and that refusals say why. Generated runs are compared with a plain model, in src/routes.tests.
- **Smaller rules.** These include which names count as the same, the order of names, each state's zone, the allowance for rounding in crossings near zero, that a hand-over changes no account, and that a farm's history has every entry in order.
- **Failures and size.** Tests send changes at once, lose replies and crash the server. The built server is tried with 500 farms, and with a trial that an older release saved.

## Working on it

    stet prove            # proves the claims
    stet test --scripts   # runs the tests, including those of the built server
    stet accept           # records the saved types, after they change

[AGENTS.md](AGENTS.md) has the conventions to keep.

| Where | What |
|-|-|
| share/ | The plan, a plot's outcome, the yields and which are odd, for both the server and the page |
| src/state.stet, rules.stet, access.stet | What's saved, how it may change, and who may see it |
| src/statuses.stet, history.stet | Whether a plot is answered, odd, queried or accepted, and a farm's history |
| src/trials.stet, farms.stet, plots.stet, checks.stet, asides.stet, handovers.stet, results.stet | What the page calls. The .tests files beside them also drive the page, and share src/helpers.tests |
| site/src/analysis/ | The fits, verdicts, crossings, margins, leads and disputes, which stability.stet puts together |
| site/src/results/ | The results screen and its chart |

The page uses Stet's look, data tables, dialogs, tabs, menus, toasts, tooltips and combobox. Stet has no part for charts, so that's drawn here in SVG. The data table's editable grid is left out, since a plot's report is a choice with its own fields, and is mostly entered on a phone. The Checks tab has cards and not a data table, since its order is fixed, and each plot has a question, an answer and a form. A hand-over's farms are plain lists under their trials, since they're only there to be read. A person is picked with the plain combobox, and not its SelectField or SearchableSelect, whose rows have just one text, so that a name could push the address out of sight. A state or a zone is picked with the browser's own select, since those lists are short and fixed.

## Putting it online

For a hosting service, run `stet release --verify --target x86_64-linux-gnu` and then `stet deploy docker`, which adds a Dockerfile and out/backup. Ship everything in out/, and give it these settings.
- HOST=0.0.0.0 serves other machines, and PORT is 8080 by default. HOSTS lists the names that people call it by, separated by commas, such as notes.example.com or a router's nas.lan or nas.fritz.box. The server refuses any other, apart from an address or a local name such as localhost.
- STET_BEHIND_PROXY=https says that a proxy in front of it handles TLS. With no proxy, as on a local network, set it to `none`. Passwords and cookies then travel unencrypted.
- DATA is the folder that it saves in, which has to be on a disk that lasts. After the first start, set DATA_THERE=1, so that it won't start empty if that disk is missing. Back it up with `out/backup --from FOLDER --to NEW_FOLDER`, and never with cp.
- ADMIN_EMAIL and ADMIN_PASSWORD add an admin. Use an address that's yours, since its mail can reset the password. If no admin can sign in, a new address adds another. The server also starts without them, but then everyone who joins is an officer, and nobody can start a trial.
- SMTP is the mail relay's HOST:PORT, and SMTP_LOGIN is user:password@HOST if it needs a login. MAIL_FROM is the sender's address, and SITE_URL is where a mail's links lead.
