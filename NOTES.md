# Notes

## Open questions about the spec
- **Should a merge or a correction ask too?** Only recording a departure asks about one that's over
  30 minutes early, and only the two logging forms ask about a date. So a merge can put a departure
  long before the other delay's promise, and a step can be corrected to over a day late, unasked.
- **What about a mistyped number that's already in a merged delay?** It stays, as a codeshare would.
  That's so if an earlier release merged it, or if the delay that was kept is the mistyped one. To free
  it, a supervisor deletes the delay, and it's logged again.

## Rules that always hold
Who may do what:
- A visitor sees nothing of the desk's, and nobody joins without an invitation.
- An agent sees every delay and traveler. They log and correct live delays, finish them, and add
  and remove travelers.
- Only a supervisor adds, renames, retires or merges reasons, and merges or deletes delays.
- A finished delay is only changed by a supervisor, except that whoever finished it may reopen it
  within an hour.
- An admin is a supervisor who also gives out roles.

The log:
- Two agents who log the same announcement create one step, even if they save at once.
- A flight has one delay, however many agents open it, and a delay never stands for another day's
  flight.
- Each step promises a later time than the step before it, and than the schedule.
- Merging two delays loses no announcement, traveler, outcome or link, and makes none up. It only
  gives up a flight number that the supervisor says was mistyped.
- Nobody records a departure that hasn't happened yet, or that's before the schedule.
- A step's reason stays in the list, and a traveler is always on a delay that's in the log.
- What a delay's history says is never rewritten.

The counts:
- Only finished delays serve as comparisons.
- Each of them counts once.
- A canceled flight always counts as missing the traveler's deadline.
- No traveler is shown more spare minutes than the clock leaves them.

## Other rules that a user would notice
- Every time is typed and shown by the departure airport's clock.
- "The same number of postponements" means that a past flight got this far. A delay on its second is
  compared with every finished flight that had a second, even if a third followed. The screen gives
  the narrower count too.
- The reason that counts is the one given at that postponement, whatever was said before or after.
- Spare minutes run from the latest promise, or from now once its minute is over, and so do those
  that an agent types. With no traveler waiting, there are sixty. Now is by the agent's own device.
- A past flight's slip is measured from what it was promised at the same postponement. It's in time
  if that slip, added to the latest promise, is on or before the deadline.
- Once the promise has passed, the board, the travelers and the outlook leave out each flight whose
  slip is less than the minutes overdue, but never a canceled one. The outlook says how many, and its
  chart and figures still measure from the promise. Patterns leaves none out.
- A flight is its number, its departure airport and the day that it was scheduled for. Opening one
  that's already logged adds to its delay, whose schedule and destination stand.
- An announcement is known by the time that it promises. If a second agent gives another reason, the
  first stands, and they're told.
- A time before the latest promise is refused, unless the agent says that the desk missed it. That
  goes for the form that opens a flight too.
- By either form, a new promise over 24 hours after the schedule is only saved once the agent confirms
  its date. A time that's already a step is never asked about.
- A flight is scheduled at most a week ahead, and its other times are within a week of that. A
  correction or a merge that would put a promise or a departure further off is refused. A traveler's
  deadline is held to that week when it's typed, and then stands whatever happens to the schedule.
- Older flights may be entered, to build up a history. A schedule before 2000, by the airport's
  calendar, is refused when it's typed or corrected. One that an earlier release saved stays until a
  supervisor deletes its delay.
- A flight may leave before its latest promise, but not before its schedule. A departure over 30
  minutes before the latest promise is only saved once the agent confirms it. One may be up to two
  minutes ahead of the server's clock.
- A traveler's name can't be added twice to a delay, though a merge keeps both delays' entries. They
  stay listed after it ends, until someone removes them.
- The outlook follows the traveler who was picked, or else the one whose deadline is next. It leaves
  a traveler once their deadline has passed.
- A delay isn't deleted if it or its travelers have changed since the supervisor's screen showed it.
- A time that the airline brings forward isn't a postponement, so the agent corrects the latest step.
  If that puts it before another promise, they have to say whether it was mistyped or brought
  forward. A mistyped one just moves to its place. If it was brought forward, the later promises go in
  the same save, and the history names them. That's refused if they aren't the ones that the form
  named.
- A step that's corrected to another step's time joins it, and that step's reason stands. A delay's
  only step can't be removed.
- A departure airport and its time zone can't be corrected. A supervisor deletes the delay, and it's
  logged again.
- A supervisor merges both kinds of duplicate: two reasons that mean the same, and two delays that
  are one flight.
- Steps with a merged reason are shown and compared under the other one. That merge can be undone.
- A retired reason isn't offered for a new step, but Past can still be narrowed to it.
- Two delays can be merged if they leave one airport within twelve hours, and didn't end differently.
  Their time zones have to show the same times, and the duplicate can't have a promise or a departure
  before the kept one's schedule.
- If the kept delay doesn't have the duplicate's number, the supervisor has to say whether that's a
  codeshare or was mistyped. A mistyped one is freed, and the history says so.
- That merge can't be undone. The duplicate's link and its numbers, apart from a mistyped one, then
  lead to the delay that was kept. They move to that delay's day, so the merge is refused if one has
  another delay there. One that an earlier release left on another day leads nowhere until the flight
  is next corrected.
- When a flight's date is corrected, its promises and its travelers' deadlines stay put.
- When a merged delay's date is corrected, all its numbers move to the new day. Correcting its
  number to one that it doesn't have frees the old one. Correcting it to a codeshare's swaps the two,
  and both still lead to the delay. A correction is refused if any of its numbers would then have two
  delays.
- The Duplicates screen lists the newest fifty groups of delays that share a route and a schedule.
- A form suggests each time's date, and the agent can change it.
  - A new flight's schedule is put within twelve hours of now, unless the board has an older flight
    with that number, airport and time, whose promise isn't two hours overdue.
  - A traveler's deadline is put from six hours ago to eighteen ahead, counting from the schedule
    if that's still to come.
  - A departure or a promise is put from six hours before the latest promise to eighteen after it.
    But a promise with a logged step's time is taken for that step, unless the step is both twelve
    hours past and eighteen before the latest. The form that opens a flight also reaches back to
    its schedule, or twelve hours if that's less.
