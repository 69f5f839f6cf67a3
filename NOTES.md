# Notes

## Open questions
1. **If the load fails more than once, where do the missed boardings go?** The brief says "where the load first fails", so all of them go at that one stop. Loads of 4, −1, 6, −3 get 3 boardings at the second stop. Adding 1 there and 2 at the fourth would take as few, and would keep the stretches between them lower.
2. **Does the order at a stop matter?** We take it that it doesn't. The load is the number aboard as the tram leaves a stop, so 3 off and 5 on at the first stop is a load of 2, and no fault. Likewise, a load that first fails at the last stop gets its boardings there, and no stretch changes.
3. **What is "busiest"?** We take the highest average load, for each line in each direction. The highest load on any one trip is shown beside it.
4. **May a planner review a sheet that they counted?** We say no, so a team whose only planner also counts needs a second one.
5. **Should a stop's name be fixed once its line has sheets?** We let planners correct names at any time, and refuse any name that would move. But the app can't tell that a reworded name is the same stop, so A, B, C can become A, C Street, B Street. Figures that were counted at B are then shown under C Street, on old sheets, in the report and in the download. The old names are saved, but no screen shows them. Fixing the names would prevent that, but a typo would then take a new line.
6. **Should strangers be able to join, and is there a limit to what one counter hands in?** Anyone with an email address may join, under any name, and hand in as many sheets as they like. Sheets are never removed, and disabling their counter leaves them waiting. In a trial, two accounts handed in 160,000 long sheets in 75 seconds, and the planners' first screen then ran out of memory and wouldn't open. Setting `anyone_may_join` to false keeps strangers out. A daily quota would only slow them down, since they can join again.
7. **Is a line's replacement the same line?** We say no. A copy takes trips from before it was added, so one trip can be accepted on both the retired line and its copy. The report keeps them apart, but the download has it twice. The same goes for the two directions of a line that reads the same both ways. Giving each line a first and a last day would prevent the former, but last year's paper sheets would then need those set by hand.
8. **Should a correction be stopped if the sheet was returned or withdrawn on its way?** We only stop one whose figures have changed. So a correction that crosses a planner's return puts the sheet back in the queue, and the counter only finds the reason in its history. Stopping it would make them read the reason first, and press again.

## Rules that always hold
### Who may do what
- A **visitor** sees only the forms for signing in and joining. Whoever joins is a counter.
- A **counter** sees the lines and their own sheets, and nothing of anyone else's. They hand in sheets, and correct or withdraw their own.
- A **planner** can also see every sheet, accept or return other people's, see the busiest stretch, set up lines, and invite or disable counters.
- An **admin** is a planner who also gives out roles.

### Repairs
- A repaired trip never carries fewer than zero people.
- A repaired trip ends empty.
- A repair adds the fewest boardings that make this possible. It adds them where the load first fails, adds exits only at the last stop, and takes nothing away.
- A sheet that adds up is left as it is.

### Sheets
- The counter's original figures are always kept. A correction is a new version, a repair is saved beside the figures, and no version, decision or sheet is ever changed or removed.
- Nobody but its counter can hand in, correct or withdraw a sheet.
- A repair can't be accepted if the counter has since changed the sheet, even if they've changed it back.
- Only a waiting sheet can be accepted. Accepting, returning and withdrawing act only on the version and status that the person saw.
- The repair that's accepted is the one that the app proposed for those figures.
- Only a planner can accept or return a sheet, and never their own.
- An accepted sheet can't be changed until a planner returns it.
- No trip is counted twice: of the sheets with the same line, direction, date and departure time, only one can be accepted at a time.
- Every version of a sheet has figures for each stop of its line.
- No sheet grows past 100 versions. After that it can still be reviewed, and to change it, its counter withdraws it and hands in another.

### Lines and the report
- Only a planner can add or change a line, and no line is ever removed.
- A line's number of stops never changes, and a sheet's figures stay at their positions, under whatever names those have now. For new stops, a planner retires the line and copies it.
- A stop's earlier names are kept. No edit, and no series of them, takes a name from one position and gives it to another, even in different capitals. That goes for a name that was put on the wrong stop by mistake too. A renaming can always be undone.
- The busiest stretch is worked out from the repaired loads of accepted trips, and from no others.

## Other rules that people will notice
- A sheet can be handed in though it doesn't add up. It can be for any day that has begun somewhere on Earth, however long ago, and its time is in whole minutes.
- A sheet's line and direction can't be corrected. The counter withdraws it and hands in another.
- A returned or withdrawn sheet goes back to the planners when it's handed in again, even unchanged. Saving a waiting sheet unchanged makes no new version.
- Returning a sheet needs a reason. Returning an accepted one takes its trip out of the report.
- A repair is called large if it adds more than a tenth to the ons and offs that were counted. That's only a warning, as is a load above the tram's capacity.
- While counting or correcting, Enter moves to the next field. Only the button hands a sheet in.
- A tally button leaves a figure that can't be read as it is, and goes to its field.
- A count is offered the date on which it was begun, by the counter's own clock, however long the page has been open.
- An unfinished count is kept on the counter's device, one for each line and direction. The page needs a signal to open.
- "Review the next sheet" goes to the one that has waited longest, apart from the planner's own.
- A line has 2 to 200 stops, and the way back has the same ones in reverse. A count is from 0 to 2,000.
- A direction is named by its last stop. A loop's also names the first stop at which the two directions part, or says "outbound" or "inbound" if they never do.
- No two running lines share a name, and nor do two retired ones, so a line that's replaced a second time is renamed as it retires.
- A retired line only takes trips up to the day that it was retired, and stays in the report. That's the latest day that had begun anywhere on Earth, so it may be the planner's tomorrow.
- Stretches or routes that tie are all called the busiest.
- A trip's time of day goes by when it left its first stop. The peaks are 07:00 to 09:59 and 16:00 to 18:59.
- The download has every trip that was accepted when it began, whatever the report's filters say.
