# Notes

## Open questions
None.

## Rules that always hold

### Who may see and do what
- A visitor sees only the forms for signing in.
- Anyone can join, and becomes a field officer. They see no trial until a breeder assigns them a farm.
- A field officer sees the farms that are assigned to them, and the results of those farms' trials.
- A breeder starts trials, sees every trial and farm, and invites or disables officers.
- Only a trial's own breeder, or an admin, changes the trial and its farms. If its breeder leaves, an admin looks after it.
- An admin is a breeder who also gives out roles.
- Only they query or accept a plot, or set a farm aside or restore it. Only the farm's present officer answers a query.
- Nobody reports on a farm that isn't assigned to them, not even a breeder or an admin.
- A farm goes only to the person whom the breeder last chose, and whose real address they could see. No name hides an address or passes for one.
- A farmer's name and phone number, and a farm's notes and history, are seen only by breeders and the farm's officer. That includes its queries, replies and acceptances, and why it was set aside.

### Reports
- A report is in the name of whoever made it, with the time that it was saved and the name that its variety had then.
- No report is changed or erased. A correction is a new report, and the newest one counts. Only a sample trial can be deleted with its reports, and only while its own breeder made them all.
- Every report is for a farm and a variety of its trial. So a farm or a variety that has a report can't be removed.
- From a trial's first report on, a name never passes from one variety to another if either has reports, even by way of other names.
- What an officer types for a variety is saved under that name or not at all. If the name leaves the plan first, the farm's page lists what they typed, to enter again.
- Nobody's report is replaced by someone who hasn't seen it.
- Nothing in a closed trial changes until it's reopened, including its checks.

### Checks
- Each query, reply, acceptance, setting aside and restoring goes in the farm's history, with who and when, and is never changed.
- Nobody accepts or queries a plot without having seen its newest report and answer.
- Nobody accepts a harvest that they had no chance to see.
- No check changes a report.
- A plot has one unanswered query at most.
- An acceptance covers one report alone, so a later one is judged afresh.

### Hand-overs
- A hand-over happens whole or not at all, and moves only farms that its dialog listed.
- It changes nothing about a farm but its officer, so every trial's results stay the same.

### The chart
- A failed plot counts as zero yield.
- An unreported plot is missing, and never counts as zero.
- A farm is in the chart exactly when every variety there has been reported and it isn't set aside.
- The results count every farm once: in the chart, waiting or set aside.
- The variety that's named as leading has the highest line there. If several tie, all are named.
- No line goes beyond the poorest and the richest farm in the chart.
- A lead is clear only if it's beyond both margins against every rival, so leaving out any one farm never puts a rival's line ahead there.
- A variety never has a clear lead on farms where a rival gave as much on average.
- No headline gives a gap that's larger than the leader's own figure.
- The crossings in the list are exactly those that have a ring on the chart, when no variety is picked out.

## Other rules that you'd notice
- A trial has 2 to 8 varieties, with different names. A variety that's renamed keeps its reports, and the farm's history says what each was reported as. A report from before those names were saved shows the present one.
- Adding a variety takes every farm out of the chart until that plot is reported too.
- No two farms of a trial have the same name.
- Names are the same if they differ only in case, in the kind or number of spaces between words, or in invisible characters. Accents count. If older data has two such names, one has to be changed at the next edit of that plan or farm.
- Add farms is ready for the next farm as soon as one is sent, with the state and the officer that were last chosen. No reply changes what has been entered since.
- A farm that isn't added comes back to its fields, with the reason. If the next has been begun, it's listed in the dialog instead, to edit once the name and the farmer's details are empty. Done waits for farms that are on their way, and doesn't close the dialog if one of those is refused.
- On People, and in each row where a breeder picks someone, a person's name is cut to one line, with their whole address under it. Once they're picked, their address is under the field. An at sign in a name is shown there as "at".
- A person is found by name or by address, and has to be picked from the list.
- If a farm's officer changes while Edit farm is open, the form gives the new one's name and address, or says that it now has none. If the breeder had chosen too, saving asks whose choice to keep.
- A farm has at most one officer. An invitation can't be withdrawn while that person has farms.
- A trial that has no reports can be deleted. A closed one is left off its officers' own lists of farms.
- A sample trial's farms are assigned to the breeder who loaded it.
- A plot's area is from 1 to 10,000 m², and areas and weights have up to two decimals.
- A harvest that comes to over 200 t/ha is refused as a slip. An odd one gets a warning, and is saved.
- A failed plot needs a cause, but no area. A harvest of 0 kg has to be reported as a failure.
- A report can be withdrawn, by choosing Unknown, which makes the plot missing again.
- My farms has each trial's unfinished farms first. Its farms and questions, and a hand-over's trials and farms, are ordered by name as on the Checks tab, so Farm 9 comes before Farm 10.
- A farm's history is shown 100 entries at a time.
- Yields are worked out to the nearest kg/ha, and shown in t/ha of fresh roots.
- Lines are fitted by least squares, once two farms' averages differ by at least 0.1 t/ha.
- A line that dips below zero is cut off there, and its figure reads "below 0".
- A variety "holds up on poor land" if its line is above the farm's average at the poorest farm and below it at the richest, and "needs good land" the other way round. Otherwise it does well throughout, trails throughout, or matches the average. Within 0.05 t/ha counts as level, so a line that's level at one end takes its verdict from the other.
- Lines tie where they're exactly level, and a lead that would be shown as 0.0 t/ha reads "under 0.1". A farm that's right on a crossing is counted in neither leader's share of the farms.
- A lead is "clear" if it isn't shared, it's beyond its 95% margin against every rival, and its variety has a higher mean yield than every rival on the farms that its headline counts. A margin takes five farms where one of the two varieties gave some roots, and only those count in its degrees of freedom. A farm where both failed still counts in their lines.
- If only its mean stops a lead from being clear, its badge is the warning "Harvests disagree". The headline then gives the mean of the best rival there, or the first in the plan if several tie, and the leader's. Those are means of the plots' yields in kg/ha, with failed plots as zero, and are compared before they're rounded.
- A lead's margin is the larger of two, which have the same t value. One is the textbook's, from the scatter of the two varieties' differences. For the other, each farm of the chart is left out in turn, and it's the root of the sum of the squares of how far the gap moves at the headline's farm average.
- If leaving out some farm leaves no two averages that differ by 0.1 t/ha, there's no margin, and both headlines say "Too few farms to be sure", even if the lead is shared.
- Where the nearest rival's line is at or below zero, to the nearest kg/ha, a headline has no gap and no ±, and says "No other line is above zero there." Its badge, and who "could come out ahead", still go by the full distance between the lines.
- Lines that meet below zero aren't listed as crossing, and if that leaves none, the list says "No lines cross above zero." Meeting at zero counts. So does missing it by no more than the rounding of the lines' ends could explain, which is usually a few kg/ha, and always under 0.05 t/ha.
- The lines are drawn over the marks and rings. Once a chart has over 200 marks, they're drawn small and pale, and picking out a variety makes its own stronger.
- A stretch of the leaders' strip shows its figures whole or not at all. Pointing at it gives them either way.

### Checking harvests
- A harvest is odd if it's over 60 t/ha, over three times every other harvest on its farm, or under a third of every other. Failed and unreported plots are never odd, and aren't compared with. Harvests are compared before they're rounded, so exactly three times is never odd.
- Questions, replies and reasons have 1 to 300 characters, and aren't blank.
- Every breeder has a Checks tab on each trial, with a count. It lists the plots that are Answered (and not accepted since), then Odd (and not accepted), then Queried (and unanswered), each by farm name. An odd plot that's Answered or Queried is listed only as that.
- Accepting takes a plot off the list, and ends any query. A plot that isn't listed can't be accepted.
- For a second after someone else's change to the list, or to the trial's heading, Accept accepts nothing and says that the list has changed. That's so for every card, since any might have moved. A new count of farms in the heading stops nothing. If the pointer was already resting there, the words may be Stet's own: "That changed just as you pressed it".
- After the breeder's own acceptance or query, the card that takes its place can be accepted at once, and so can those before it. The later ones have moved up, and are stopped for a second too.
- Any harvested or failed plot can be queried, even one that was accepted. The list and the plot show its latest question, and the history has the earlier ones.
- The farm's officer sees an unanswered question at the top of My farms, unless the trial is closed, and on the plot.
- A written reply answers a query, and so does any new report on that plot, even a withdrawal or a new note. Saving a report unchanged makes no new one.
- Listed plots stay in the chart. Only breeders are told how many of the chart's plots are listed.
- Any farm can be set aside, with a reason, and restored. Meanwhile its status reads "Set aside", its officer can still report, and its queries go on, but its plots aren't listed as Odd.
- The results name the farms that are set aside. If restoring them all would change who a headline names, it adds who would lead then, with all that would tie.
- A zone's results count only its own farms, including those that are set aside and their plots to be checked.
- The spreadsheet has every plot. Its last columns are `check` (answered, odd, queried, accepted or blank) and `set_aside` (yes or blank).
- A sample trial is loaded with one odd harvest.

### Handing over farms
- On People, the menu of each field officer who has farms has Hand over farms, even if they're disabled or only invited. Its dialog lists their farms by trial. Anyone else who isn't disabled can take them, whatever their role.
- Confirming passes every farm of theirs that the breeder could have edited, and says how many passed and how many stay. If none can pass, there's nothing to confirm.
- Unanswered questions go with their farms, and one that's set aside stays so. Reports and replies keep their authors, and no account changes.
- It's refused if nobody is chosen, if that person has been disabled, or if the officer has gained or lost a farm since the list was shown. It's also refused if a listed farm can no longer pass, or now can, as when its trial is closed or reopened. A new report, a check or a new name doesn't stop it.

### Settled by the owner
The brief is silent on these.

- A farm's average is the mean of its plots' yields, so a variety with a larger plot doesn't count for more.
- A breeder corrects reports only on a farm that's assigned to them. They can assign one to themselves, and the farm's history then shows who made the change.
- Officers see the results of a trial in which they have a farm. That shows other farms' names, states and yields, but not their farmers, notes or history.
- "The poorer farms" have no fixed cut. Their leader has the highest line at the poorest farm in the chart, and the app says how far that lead lasts and how many farms it covers. The same goes for richer farms.
- A plot that was stolen, or harvested before it was weighed, isn't a failure. Officers are told to leave it unreported, and that farm stays out of the chart.
- A variety that has reports may be given any name that no other variety has had since the trial's first report. The trial's screens and its spreadsheet list the earlier names. If two varieties' plots really were mixed up, their officers have to correct the reports.
- A sample can't be deleted once an officer has reported in it, since their report may be real. So one that was used for training can only be closed.
- A farm that has reports may be renamed, or moved to another state. Its harvests go with it, into that zone's results, and nothing records the change.
- An officer can't change a farm's details, such as the farmer's phone. "Changing a farm" means reporting on it.
- Any breeder can disable or enable any officer, since officers don't belong to a trial.
- The spreadsheet's `check` follows the Checks tab, so it's blank for an odd harvest on a farm that's set aside.
- A farm that's set aside doesn't count in "6 of 7 farms complete". That line adds "1 set aside".
- A farm with no reports can be removed even if it has been set aside, and its history goes with it. So do a deleted sample's checks.
- A hand-over doesn't move farms in a closed trial. To move them, reopen the trial first.
- A breeder's hand-over doesn't move farms in another breeder's trial. Only that breeder or an admin can.
- Such farms stay with the officer, the dialog says why, and the rest pass. "Whole or not at all" covers the farms that it lists as passing.
