# Notes

## Open questions
There are none.

## Rules that always hold
### Who may do what
- As the app ships, only the admin named at start-up and people whom a planner invited can get an account. Accounts that were made while joining was open keep working.
- A **visitor** sees only the forms for signing in and choosing a password, and is told to ask a planner for an invitation. If `anyone_may_join` is switched on, they can also join, as a counter.
- A **counter** sees the lines and their own sheets, and nothing of anyone else's. They hand in sheets, with no quota, and correct or withdraw their own.
- A **planner** can also see every sheet, accept or return other people's, see the busiest stretch, set up lines, and invite or disable counters.
- An **admin** is a planner who also gives out roles.

### Repairs
- The load is the number aboard as the tram leaves a stop, and the order of ons and offs there doesn't matter. So 3 off and 5 on at the first stop is a load of 2, and no fault. A load that first fails at the last stop gets its boardings there, and no stretch changes.
- A repaired trip never carries fewer than zero people.
- A repaired trip ends empty.
- A repair adds the fewest boardings that make this possible. It adds them where the load first fails, adds exits only at the last stop, and takes nothing away.
- If the load fails more than once, all of the missed boardings still go at the first of those stops. Loads of 4, −1, 6, −3 get 3 boardings at the second stop.
- A sheet that adds up is left as it is.

### Sheets
- The counter's original figures are always kept. A correction is a new version, a repair is saved beside the figures, and no version, decision or sheet is ever changed or removed.
- Nobody but its counter can hand in, correct or withdraw a sheet.
- A repair can't be accepted if the counter has since changed the sheet, even if they've changed it back.
- A planner never accepts figures that were swapped on their screen without being told.
- A correction never puts a sheet back in the queue over a return or a withdrawal that its counter hasn't been shown, and being stopped loses nothing that they typed.
- A correction never undoes another device's change to a figure unless its counter chose that.
- Only a waiting sheet can be accepted. Accepting, returning and withdrawing act only on the version and status that the person saw, and not if its trip has been reopened since.
- The repair that's accepted is the one that the app proposed for those figures.
- Only a planner can accept or return a sheet, and never their own. So a team whose only planner also counts needs a second one.
- An accepted sheet can't be changed until a planner returns it.
- No trip is counted twice: of the sheets with the same line, direction, date and departure time, only one single sheet or one crew can be accepted at a time.
- Every version of a sheet has figures for each stop of its line. A release refuses to start on saved sheets that don't.
- No sheet grows past 100 versions. After that it can still be reviewed, and to change it, its counter withdraws it and hands in another.

### Crews
- A sheet is one part of a crew of 1 to 8. A crew of 1 is a single sheet, as is every sheet and unfinished count from before there were crews. The rest of these rules are for larger crews.
- A part has no load warnings or repair of its own.
- A counter sees their own part's figures, status and history, and never the other parts, the sums, the trip's repair or the reason why another part was returned.
- A planner sees the whole trip, even if they counted a part of it.
- Waiting parts with the same line, direction, date, departure minute and crew size make one trip. It's complete when each part number has exactly one waiting sheet, and only then can it be accepted.
- An accepted crew's trip is the sum of exactly one sheet for each part, each as the planner saw it. The sums get one repair, by the rules above, and may pass 2,000.
- A crew's parts are accepted all together or not at all. A late part waits, and changes nothing in the accepted trip.
- A planner with a part in a trip can neither accept it nor return any of it. A part of theirs that's returned or withdrawn doesn't bar them from its trip, and a late one doesn't bar them from returning the crew that was accepted.
- Returning a part of an accepted trip takes the whole trip out of the report. Its other parts wait again at the same version, and their history says that the trip was reopened. That isn't a return of theirs, so it stops no correction.
- A crew's acceptance is never changed or removed. Planners see each one, with its repair and the versions that it covered.
- The report and the download have an accepted crew as one trip, with the sums as its counted figures.

### Routine trips
- A waiting trip is routine if its repair isn't large or it needs none, no repaired load is above the tram's capacity, and it has no note from its counter. A crew's trip is judged by its sums, and has to be complete, with no note on any part.
- A trip with a rival count waiting, nobody counted or a past return isn't routine, though it can be accepted from its own screen. A rival is any waiting sheet for the same line, direction, date and minute that isn't one of its parts. Nobody is counted if its figures, or a crew's sums, are all 0. A return counts if it was of its sheet or any of its parts, in any version, and a withdrawal or a reopening isn't one.
- Only a routine trip is ever accepted from the list, and only by a planner. It has to be routine when they confirm, and all the rules for accepting a sheet or a crew still hold.
- A trip that's accepted from the list has the same repair, history, report and download as if it had been accepted singly, and can be returned in the same way.
- Only a planner is told which trips are routine, or that a rival count is waiting. A waiting sheet's screen says so above Accept, and links to one.

### Lines and the report
- Only a planner can add or change a line, and no line is ever removed.
- A line's number of stops never changes, and a sheet's figures stay at their positions, under whatever names those have now. For new stops, a planner retires the line and copies it.
- A stop's earlier names are kept. No edit, and no series of them, takes a name from one position and gives it to another, even in different capitals. That goes for a name that was put on the wrong stop by mistake too. A renaming can always be undone.
- A stop's name can be corrected at any time, even once its line has sheets. The app can't tell that a reworded name is the same stop, so A, B, C can become A, C Street, B Street. No screen shows the earlier names.
- A line's replacement is another line, so one trip can be accepted on both. The report keeps them apart, and the download has it twice. The same goes for the two directions of a line that reads the same both ways.
- The busiest stretch is the one with the highest average load, for each line in each direction. The highest load on any one trip is shown beside it.
- The busiest stretch is worked out from the repaired loads of accepted trips, and from no others.

## Other rules that people will notice
- A sheet can be handed in though it doesn't add up. It can be for any day that has begun somewhere on Earth, however long ago, and its time is in whole minutes.
- A sheet's line and direction can't be corrected. The counter withdraws it and hands in another.
- A returned or withdrawn sheet goes back to the planners when it's handed in again, even unchanged. Saving a waiting sheet unchanged makes no new version.
- If a sheet has been returned or withdrawn since its counter opened Correct, their next press saves nothing, and the form says what happened, with each planner's reason. That holds even if they've since handed it in again on another device. The press after that goes through, changed or not, unless it has been returned or withdrawn yet again.
- Figures that another device has changed also stop one press, even in an unfinished correction that's reopened, and the form then has both sets of changes. Each On and each Off is a field of its own. Where the two gave a field different values, the counter is shown both, and nothing is saved until they've chosen for that field.
- The form for a correction also shows a return or a withdrawal that still stands just above its button.
- If a sheet or any part of its trip changes on someone's screen, their next Accept, Return or Withdraw saves nothing and says so. That includes a change while they were away, if they come by Back or Forward. A link or a reload starts afresh, and a missing part's arrival stops nothing.
- Returning a sheet needs a reason. Returning an accepted one takes its trip out of the report.
- A repair is called large if it adds more than a tenth to the ons and offs that were counted. On a sheet's own screen that's only a warning, as is a load above the tram's capacity.
- While counting or correcting, Enter moves to the next field. Only the button hands a sheet in.
- A tally button leaves a figure that can't be read as it is, and goes to its field.
- A count begins with its first figure, time or note, and not with choosing the crew or the part. It gets the date on the counter's own clock at that moment, unless they've set the date themselves. It keeps that even if the entry is undone, until it's started over or discarded.
- An unfinished count is kept on the counter's device, one for each line and direction. The page needs a signal to open.
- "Review the next sheet" goes to the one that has waited longest. It skips the planner's own, and trips with a missing part or with a part of theirs. A reopened part has waited since it was handed in.
- The crew's size and the part are kept with an unfinished count, and can be corrected like the time. Each new count starts as a crew of 1. One person may hand in several parts.
- A part that's returned or withdrawn is in no trip, so a planner who opens it sees just its own figures and history.
- In a planner's list, a part shows and sorts by its trip's load and repair. Without a repair it sorts as needing none, and if it's waiting it says "Incomplete", whether a part is missing or doubled. In a counter's list, a part has none of those.
- A single sheet's note is shown above Accept, as each of a crew's is.
- On any tab, a planner's list marks the rows of routine trips, and says "Note" on each row whose own sheet has one. Only the latest version's note counts, and a note of nothing but spaces is no note.
- A routine trip is marked even if this planner can't accept it, because they counted some of it or it's already in the report. The button leaves it out, and the confirmation says so.
- A disabled counter's sheets can be routine.
- The Waiting tab's button covers the routine trips on the page that's showing, under its search and order. A crew is one trip, and any of its rows brings in all of it. With none to accept, there's no button.
- The confirmation lists the trips as they were when the button was pressed, and takes in no later ones. A trip that has since changed, been decided on or stopped being routine is left as it is, and the rest are accepted. The planner is told how many were, and how many weren't.
- A chart that's too wide for its screen says that it scrolls. The report's chart gives each average to one decimal place, as its headline does.
- A line has 2 to 200 stops, and the way back has the same ones in reverse. A count is from 0 to 2,000.
- A direction is named by its last stop. A loop's also names the first stop at which the two directions part, or says "outbound" or "inbound" if they never do.
- No two running lines share a name, and nor do two retired ones, so a line that's replaced a second time is renamed as it retires.
- A retired line only takes trips up to the day that it was retired, and stays in the report. That's the latest day that had begun anywhere on Earth, so it may be the planner's tomorrow.
- Stretches or routes that tie are all called the busiest.
- A trip's time of day goes by when it left its first stop. The peaks are 07:00 to 09:59 and 16:00 to 18:59.
- A day that doesn't exist, such as 31 November, switches its report filter off.
- The download has every trip that was accepted when it began, whatever the report's filters say.
- An invitation still works after its sender is disabled or demoted.
- Inviting someone again sets their role.
- Mail that can't be delivered is only logged.
