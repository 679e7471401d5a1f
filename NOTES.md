# Notes

## Open questions
None.

## Rules that always hold

### Who may see and do what
- A visitor sees only the forms for signing in.
- Anyone can join, and becomes a field officer. They see no trial until a breeder assigns them a farm.
- A field officer sees the farms that are assigned to them, and the results of those farms' trials.
- A breeder starts trials, sees every trial and farm, and invites or disables officers. An admin is a breeder who also gives out roles.
- Only a trial's own breeder, or an admin, changes the trial and its farms, queries or accepts a plot, or sets a farm aside or restores it. If its breeder leaves, an admin looks after it.
- Only a farm's present officer reports on it or answers its queries. A breeder or an admin is no exception.
- A farm goes only to the person whom the breeder last chose, and whose real address they could see. No name hides an address or passes for one.
- A farmer's name and phone number, and a farm's notes and history, are seen only by breeders and the farm's officer. That includes its queries, replies and acceptances, and why it was set aside.

### Trials and reports
- Nothing in a closed trial changes until it's reopened. That includes its checks, and which farms are set aside.
- A report is in the name of whoever made it, with the time that it was saved and the name that its variety had then.
- No report is changed or erased. A correction is a new report, and the newest one counts. Only a sample trial can be deleted with its reports, and only while its own breeder made them all.
- Every report is for a farm and a variety of its trial. So a farm or a variety that has a report can't be removed.
- From a trial's first report on, a name never passes from one variety to another if either has reports, even by way of other names.
- What an officer types for a variety is saved under that name or not at all. If the name leaves the plan first, the farm's page lists what they typed, to enter again.
- Nobody's report is replaced by someone who hasn't seen it.

### Checks, and setting a farm aside
A check is a query, a reply or an acceptance, on one plot.

- Each check, setting aside and restoring goes in the farm's history, with who and when. It's never changed, and it changes no report.
- Nobody accepts or queries a plot without having seen its newest report and answer, or accepts a harvest that came under their press too late to be read. An acceptance covers that one report, so a later one is judged afresh.
- A plot has one unanswered query at most.

### Hand-overs
- A hand-over moves exactly the farms that its dialog listed as passing, or else none. Those are all of the officer's farms that the breeder could have edited. So one in a closed trial stays until that's reopened, and one in another breeder's trial stays unless an admin hands it over (the owner's answers).
- It changes nothing but those farms' officer. So unanswered questions go with their farms, and every trial's results and every account stay the same.

### The chart
- A failed plot counts as zero yield. An unreported plot is missing, and never counts as zero.
- A farm is in the chart exactly when every variety there has been reported and it isn't set aside.
- The results count every farm once: in the chart, waiting or set aside.
- The variety that's named as leading has the highest line there. If several tie, all are named.
- No line goes beyond the poorest and the richest farm in the chart.
- A lead is "clear" exactly when it isn't shared, it's beyond its 95% margin against every rival, and its variety has a higher mean yield than every rival on the farms that its headline counts. So leaving out any one farm never puts a rival's line ahead of a clear leader's.
- No headline gives a gap that's larger than the leader's own figure.
- The crossings in the list are exactly those that have a ring on the chart, when no variety is picked out.

## Other rules that you'd notice
Those that are marked (owner) are the owner's answers to what the brief leaves open.

### Trials and varieties
- A trial has 2 to 8 varieties, with different names. Adding one takes every farm out of the chart until that plot is reported too.
- A variety that has reports may be given any name that no other has had since the trial's first report, and keeps its reports. The trial's screens and its spreadsheet list the earlier names. If two varieties' plots really were mixed up, their officers have to correct the reports (owner).
- Names of varieties or of farms are the same if they differ only in case, in the kind or number of spaces between words, or in invisible characters. Accents count. If older data has two such names, one has to be changed at the next edit of that plan or farm.
- A trial's instructions are on a farm's page only for its officer, and only while the trial is open.
- A trial that has no reports can be deleted. A closed one is left off its officers' own lists of farms.
- A sample trial is loaded with one odd harvest, and its farms are assigned to the breeder who loaded it. Once an officer has reported in it, it can only be closed, since their report may be real (owner).

### Farms
- No two farms of a trial have the same name, and a farm has at most one officer.
- An officer can't change a farm's details, such as the farmer's phone. The brief's "changing a farm" means reporting on it (owner).
- A farm that has reports may be renamed, or moved to another state. Its harvests go with it, into that zone's results, and nothing records the change (owner).
- A farm with no reports can be removed even if it has been set aside, and its history goes with it. So does that of a deleted sample's farms (owner).
- Add farms is ready for the next farm as soon as one is sent, with the state and the officer that were last chosen. No reply changes what has been entered since.
- A farm that isn't added comes back to its fields, with the reason. If the next has been begun, it's listed in the dialog instead, to edit once the name and the farmer's details are empty. Done waits for farms that are on their way, and doesn't close the dialog if one of those is refused.
- If a farm's officer changes while Edit farm is open, the form gives the new one's name and address, or says that it now has none. If the breeder had chosen too, saving asks whose choice to keep.
- My farms has each trial's unfinished farms first.
- Names are ordered as a person would expect, so Farm 9 comes before Farm 10. That goes for My farms and its questions, the Checks tab, a hand-over's trials and farms, and the farms that the results name as set aside.

### People
- Any breeder can disable or enable any officer, since officers don't belong to a trial (owner). A disabled officer keeps their farms, which can still be edited, but can't be picked for another.
- An invitation can't be withdrawn while that person has farms.
- A person is found by name or by address, and has to be picked from the list. There and on People, their name is cut to one line, with their whole address under it, and an at sign in a name is shown as "at". Once they're picked, their address is under the field.

### Handing over farms
- On People, the menu of each field officer who has farms has Hand over farms, even if they're disabled or only invited. Anyone else who isn't disabled can take them, whatever their role.
- The dialog lists the farms by trial, and says why any stay (owner). Confirming says how many passed and how many stay. If none can pass, there's nothing to confirm.
- It's refused if nobody is chosen, if that person has been disabled, or if the officer has gained or lost a farm since the list was shown. It's also refused if a listed farm can no longer pass, or now can, as when its trial is closed or reopened. A new report, a check, a setting aside or a new name doesn't stop it.

### Reports
- A plot's area is from 1 to 10,000 m², and areas and weights have up to two decimals.
- A harvest that comes to over 200 t/ha is refused as a slip. An odd one gets a warning, and is saved.
- A failed plot needs a cause, but no area. A harvest of 0 kg has to be reported as a failure.
- A plot that was stolen, or harvested before it was weighed, isn't a failure. Officers are told to leave it unreported, and that farm stays out of the chart (owner).
- A report can be withdrawn, by choosing Unknown, which makes the plot missing again. Saving a report unchanged makes no new one.
- To correct a report, a breeder can assign its farm to themselves, and the history then shows who made the change (owner).
- A farm's history is shown newest first, 100 entries at a time. If a variety has been renamed, it says what each report was made as, except for those from before such names were saved, which show the present one.

### Checking harvests
- A harvest is odd if it's over 60 t/ha, over three times every other harvest on its farm, or under a third of every other. Failed and unreported plots are never odd, and aren't compared with. Harvests are compared before they're rounded, so exactly three times is never odd.
- Every breeder has a Checks tab on each trial, with a count. It lists the plots that are Answered (and not accepted since), then Odd (and not accepted), then Queried (and unanswered), each by farm name. An odd plot that's Answered or Queried is listed only as that.
- Listed plots stay in the chart. Only breeders are told how many of the chart's plots are listed.
- Accepting takes a plot off the list, and ends any query. A plot that isn't listed can't be accepted.
- For a second after a card may have moved, its Accept accepts nothing, and says that the list has changed. Someone else's change to the list, or to the trial's heading apart from its count of farms, may have moved any card. The breeder's own acceptance or query moves only the cards after the one that takes its place. If the pointer was already resting there, the words may be Stet's own: "That changed just as you pressed it". A query is sent even if its card has moved.
- Any harvested or failed plot can be queried, even one that was accepted. The list and the plot show its latest question, and the history has the earlier ones.
- The farm's officer sees an unanswered question at the top of My farms, unless the trial is closed, and on the plot.
- A written reply answers a query, and so does any new report on that plot, even a withdrawal or a new note.
- Questions, replies and reasons for setting a farm aside have 1 to 300 characters, and aren't blank.

### Setting a farm aside
- Any farm can be set aside, with a reason, and restored. Meanwhile its status reads "Set aside", its officer can still report, and its queries go on, but its plots aren't listed as Odd.
- It doesn't count in "6 of 7 farms complete". That line adds "1 set aside" (owner).
- The results name the farms that are set aside. If restoring them all would change who a headline names, it adds who would lead then, with all that would tie.

### Results
- An officer's results show other farms' names, states and yields (owner).
- A zone's results count only its own farms, including those that are set aside and their plots to be checked.
- Yields are worked out to the nearest kg/ha, and shown in t/ha of fresh roots.
- A farm's average is the mean of its plots' yields, so a variety with a larger plot doesn't count for more (owner).
- Lines are fitted by least squares, once two farms' averages differ by at least 0.1 t/ha. A line that dips below zero is cut off there, and its figure reads "below 0".
- A variety "holds up on poor land" if its line is above the farm's average at the poorest farm and below it at the richest, and "needs good land" the other way round. Otherwise it does well throughout, trails throughout, or matches the average. Within 0.05 t/ha counts as level, so a line that's level at one end takes its verdict from the other.
- Lines that meet below zero aren't listed as crossing, and if that leaves none, the list says "No lines cross above zero." Meeting at zero counts. So does missing it by no more than the rounding of the lines' ends could explain, which is usually a few kg/ha, and always under 0.05 t/ha.
- The lines are drawn over the marks and rings. Once a chart has over 200 marks, they're drawn small and pale, and picking out a variety makes its own stronger.
- A stretch of the leaders' strip shows its figures whole or not at all. Pointing at it gives them either way.
- The spreadsheet has every plot of the farms that the person may open. Its last columns are `check` (answered, odd, queried, accepted or blank) and `set_aside` (yes or blank). `check` follows the Checks tab, so it's blank for an odd harvest on a farm that's set aside (owner).

### Headlines
- "The poorer farms" have no fixed cut. Their leader has the highest line at the poorest farm in the chart, and the app says how far that lead lasts and how many farms it covers. The same goes for richer farms (owner).
- Lines tie where they're exactly level, and a lead that would be shown as 0.0 t/ha reads "under 0.1". A farm that's right on a crossing is counted in neither leader's share of the farms.
- A lead's margin is the larger of two, which have the same t value. One is the textbook's, from the scatter of the two varieties' differences. For the other, each farm of the chart is left out in turn, and it's the root of the sum of the squares of how far the gap moves at the headline's farm average. A farm where both varieties failed counts in their lines, but not in the degrees of freedom.
- A margin takes five farms where one of the two varieties gave some roots, and two averages that still differ by 0.1 t/ha whichever farm is left out. A headline that lacks one says "Too few farms to be sure", even if the lead is shared.
- If only the means stop a lead from being clear, its badge is the warning "Harvests disagree". The headline then gives the mean of the best rival there, or the first in the plan if several tie, and the leader's. Those are means of the plots' yields in kg/ha, with failed plots as zero, and are compared before they're rounded.
- Where the nearest rival's line is at or below zero, to the nearest kg/ha, a headline has no gap and no ±, and says "No other line is above zero there." Its badge, and who "could come out ahead", go by the full distance between the lines.
