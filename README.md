# Cassava for Hard Ground

Field officers pool cassava harvests from many farms, and the app shows which varieties hold up on poor land and which need good land.

- **A breeder** chooses a trial's varieties, adds its farms, and assigns each to an officer.
- **An officer** reports each plot's area and root weight from their phone, or says that it failed.
- **The results** plot each variety against its farm's average yield, with a fitted line (Finlay and Wilkinson's analysis). They show where the lines cross, who leads on the poorer and the richer farms, and how sure that lead is, for all of Nigeria or one zone. The plots can be downloaded as a spreadsheet.

[NOTES.md](NOTES.md) has the rules, and the questions that the brief leaves open.

## Starting it

    ADMIN_EMAIL=you@example.com ADMIN_PASSWORD=a-long-password stet run --watch

Open http://127.0.0.1:8081, sign in, and press **Load a sample trial** to see a chart of made-up harvests. Invite breeders and officers under People. `stet run` prints the mail that it would send, and needs Node 22.15 or later, as the tests do.

The server also starts with no settings, but then everyone who joins is an officer, and nobody can start a trial. Any admin can demote or disable another.

    stet prove            # proves the claims
    stet test --scripts   # runs the tests, including those of the built server
    stet accept           # records the saved types, after they change

## What's proved

For every change that the server can make:
- A report is added only by the officer who is assigned to that farm, in their own name and with the time.
- No report is changed, and none is erased except from a sample trial. A real trial never becomes a sample.
- Only a trial's own breeder or an admin changes the trial, its farms or their farmers' details. No farm moves to another trial.
- A closed trial's plan, farms and reports don't change.

For the functions that work out the results:
- A harvest's yield is its weight over its area, a failed plot's is zero, and an unreported plot has none. A farm's average is the mean of its plots' yields. Both are to the nearest kg/ha.
- The farms that are sent for the chart are exactly those with every plot reported, each with its own yields. Finding each plot's newest report, and filtering by zone, are only tested.
- Two lines are said to cross exactly when they change places between the poorest and the richest farm, and the crossing is right to 1 kg/ha. At a given farm average, the leaders are exactly the highest lines. Listing every pair's crossing, and dividing the farms' range among the leaders, are only tested.
- A variety is never said to hold up on poor land unless its line beats the poorest farm's average.

A farmer's details and a farm's full reports can be opened by two functions, which are proved to refuse anyone but a breeder or that farm's officer. A third gives a trial's outcomes, without the notes. That only breeders and the trial's officers get those, and that no query passes a secret on, is tested by comparing an outsider's replies with and without it.

## What's only tested

- Fitting the lines, R² and the 95% margins, against figures that were worked out separately.
- The page: its tables, headline, chart and spreadsheet are read back and compared.
- That allowed changes go through, and that refusals say why.
- Out-of-date screens, reports that are sent at once, lost replies, crashes, and 500 farms on the built server.
- That no report loses its farm or its variety. The server also checks that on every change.

A margin treats the farms as independent, and their averages as exact. It isn't widened for the number of rivals, so take a narrow "clear lead" as a reason to test further. Saving needs a connection, though a half-typed report is kept on the phone.

## Finding your way

| Where | What |
|-|-|
| share/ | The plan, a plot's outcome and the yields, for both the server and the page |
| src/state.stet, rules.stet, access.stet | What's saved, how it may change, and who may see it |
| src/trials.stet, farms.stet, plots.stet, results.stet | What the page calls. The .tests files beside them also drive the page |
| site/src/analysis/ | The lines, crossings, leaders and margins |
| site/src/results/ | The results screen and its chart |

The page uses Stet's look, data tables, dialogs, tabs, menus, toasts, tooltips and combobox. Stet has no part for charts, so that's drawn here in SVG. The data table's editable grid is left out, since a plot's report is a choice with its own fields, and is mostly entered on a phone. A state or a zone is picked with the browser's own select, since those lists are short and fixed.

## Putting it online
Stet's pages are experimental, and `stet doc KNOWN.pages` lists their known bugs.

For a hosting service, run `stet release --verify --target x86_64-linux-gnu` and then `stet deploy docker`, which adds a Dockerfile and out/backup. Ship everything in out/, and give it these settings. `stet doc DEPLOY BACKUPS` has the rest.
- HOST=0.0.0.0 serves other machines, and PORT is 8080 by default. HOSTS lists the names that people call it by, separated by commas, such as notes.example.com or a router's nas.lan or nas.fritz.box. The server refuses any other, apart from an address or a local name such as localhost.
- STET_BEHIND_PROXY=https says that a proxy in front of it handles TLS. With no proxy, as on a local network, set it to `none`. Passwords and cookies then travel unencrypted.
- DATA is the folder that it saves in, which has to be on a disk that lasts. After the first start, set DATA_THERE=1, so that it won't start empty if that disk is missing. Back it up with `out/backup --from FOLDER --to NEW_FOLDER`, and never with cp.
- ADMIN_EMAIL and ADMIN_PASSWORD add an admin. Use an address that's yours, since its mail can reset the password. If no admin can sign in, a new address adds another.
- SMTP is the mail relay's HOST:PORT, and SMTP_LOGIN is user:password@HOST if it needs a login. MAIL_FROM is the sender's address, and SITE_URL is where a mail's links lead.
