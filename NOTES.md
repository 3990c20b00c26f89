# Notes

## Open questions about the spec
- **Should correcting an airport ask about a time that only the new clock shows twice?** A saved time
  that isn't retyped asks nothing, so 01:40 at PHX becomes the first 01:40 at ORD. The delay's screen
  then says "01:40 CDT", and that time's own form changes it to the second.
- **Which zones name a place?** They're taken to be those with an area, other than Etc. So US/Eastern,
  which has summer time, is still accepted. A bare name such as Japan isn't, and Asia/Tokyo is.

## Rules that always hold
Who may do what:
- A visitor sees nothing of the desk's, and nobody joins without an invitation.
- An agent sees every delay and traveler. They log and correct live delays, finish them, and look
  after travelers, even once their delay has ended.
- While a traveler has a handler, only that person or a supervisor edits, moves, settles or removes
  them. Anyone may take over, after confirming from whom, and anyone may undo a settling.
- Only a supervisor adds, renames, retires or merges reasons, and merges or deletes delays.
- A finished delay is only changed by a supervisor, except that whoever finished it may reopen it
  within an hour.
- An admin is a supervisor who also gives out roles.

The log:
- Two agents who log the same announcement create one step, even if they save at once.
- No form guesses which of two hours was meant. A typed time that the clock shows twice isn't saved
  until it says which.
- A saved delay keeps its times and its zone until someone corrects them.
- A flight has one delay, however many agents open it, and a delay never stands for another day's
  flight.
- Each step promises a later time than the step before it, and than the schedule.
- Merging two delays loses no announcement, traveler, outcome or link, and makes none up. It only
  gives up a flight number that the supervisor says was mistyped.
- Correcting a departure airport or its time zone loses no step or traveler, and changes no other
  delay. Every promise and deadline then shows the date and time that it showed before.
- Nobody records a departure that hasn't happened yet, or that's before the schedule.
- A step's reason stays in the list, and a traveler is always on a delay that's in the log.
- What a delay's history says is never rewritten.

The travelers:
- Every traveler is on Calls exactly once, unless they're settled or their flight left by their
  deadline. Only removing them or deleting their delay loses one.
- Everyone whom a heading on Calls counts can be reached there, without a reload.
- A traveler has at most one handler, who isn't disabled.
- A save is refused if its traveler has changed since the screen showed them.
- A settled traveler isn't taken, edited or moved.
- Each change to a traveler adds to their trail, which goes when they do. Their name stays out of the
  delay's history.
- A merge keeps every handler, settlement and trail.

The counts:
- Only finished delays serve as comparisons.
- Each of them counts once.
- A canceled flight always counts as missing the traveler's deadline.
- No traveler is shown more spare minutes than the clock leaves them.

## Other rules that a user would notice
- Every time is typed and shown by the departure airport's clock. One that it shows twice is given
  with its zone, as in "01:20 CST".
- A form asks whether such a time is the first or the second, and asks again if it's retyped. Neither
  is chosen beforehand, with two exceptions. A promise that reads as a logged step starts on that step,
  or the later of two. A saved time that isn't retyped keeps its hour.
- "The same number of postponements" means that a past flight got this far. A delay on its second is
  compared with every finished flight that had a second, even if a third followed. The screen gives
  the narrower count too.
- The reason that counts is the one given at that postponement, whatever was said before or after.
- Spare minutes run from the latest promise, or from now once its minute is over, and so do those
  that an agent types. With no traveler waiting, there are sixty. Now is by the agent's own device.
- A past flight's slip is measured from what it was promised at the same postponement. It's in time
  if that slip, added to the latest promise, is on or before the deadline.
- Once the promise has passed, the board, the travelers and the outlook leave out each flight whose
  slip is less than the minutes overdue, but never a canceled one. The outlook says how many, and its
  chart and figures still measure from the promise. Patterns leaves none out.
- Both forms refuse a time zone that names no place, and ask for a city. The list only offers places
  with a word that begins with what was typed. A delay that an earlier release saved with such a zone
  may keep it at its own airport, but that zone is never suggested.
- A flight is its number, its departure airport and the day that it was scheduled for. Opening one
  that's already logged adds to its delay, whose schedule and destination stand.
- An announcement is known by the time that it promises. If a second agent gives another reason, the
  first stands, and they're told.
- A time before the latest promise is refused, unless the agent says that the desk missed it. That
  goes for the form that opens a flight too.
- By either form, a new promise over 24 hours after the schedule is only saved once the agent confirms
  its date. A time that's already a step is never asked about.
- A flight is scheduled at most a week ahead, and its other times are within a week of that. A
  correction or a merge that would put a promise or a departure further off is refused. A traveler's
  deadline is held to that week when it's typed, and then stands whatever happens to the schedule.
- Older flights may be entered, to build up a history. A schedule before 2000, by the airport's
  calendar, is refused when it's typed or corrected. One that an earlier release saved stays until a
  supervisor deletes its delay.
- A flight may leave before its latest promise, but not before its schedule. A departure over 30
  minutes before the latest promise is only saved once the agent confirms it. One may be up to two
  minutes ahead of the server's clock.
- A merge or a correction asks neither about an early departure nor about a date.
- A traveler can be added to a live or a canceled flight, but not to one that has left. They stay
  listed after it ends, until someone moves or removes them.
- A delay can't be given a name that it already lists, even a settled traveler's, by adding, renaming
  or moving. A merge keeps both delays' entries, and each can still be edited.
- The outlook follows the traveler who was picked, or else the one whose deadline is next. It leaves
  a traveler once their deadline has passed, or they're settled. So does the board's card.
- Calls has four groups, in this order. Within each, the deadline that really comes first leads, and
  then names go alphabetically, whatever their case or accents.
  - Stranded: the flight was canceled or left too late, or the deadline's minute is over.
  - At risk: the latest promise is after the deadline, or under half of their count were in time.
  - Watching: the rest, even with no count.
  - Older, which is folded: anyone whose deadline is over 24 hours past.
- A group has pages whenever it doesn't fit on one, which holds a hundred unless the agent chose fewer.
  Its heading counts them all.
- Calls can be narrowed to mine or to untaken, and its groups then count just those. While anyone is
  Stranded, the board says how many in all, links to Calls, and doesn't call it a quiet night.
- A traveler on a canceled flight reads "Needs another flight", with the time from now to their
  deadline, until its minute is over. They then read "Missed the deadline".
- If two agents take a traveler at once, the loser is told who won. Only the handler hands one back,
  so a supervisor takes over first.
- Disabling a person hands back all of their travelers, and each trail says so. They don't get them
  back if they're enabled again.
- An edit only checks what it changes, so a deadline that a corrected schedule has left outside its
  week can stay. One that changes nothing isn't in the trail.
- A traveler moves to another live delay, with a new deadline by its clock, and keeps their handler,
  note and trail.
- A traveler is settled as not traveling, or as rebooked, with words on how that are no longer than a
  note. They keep their handler until that's undone, which leaves them untaken. On Calls, the notice
  that they're settled has an Undo.
- A trail gives the old deadline or flight where that changed, but not an old name or note. A merge
  isn't in it, and doesn't count as a change to the traveler. One whom an earlier release saved starts
  untaken and unsettled, with an empty trail.
- A traveler's form stays open whatever happens to their row. If they've changed, the save is refused,
  and the form shows the change and keeps what was typed, so it can be sent again.
- A delay isn't deleted if it or its travelers have changed since the supervisor's screen showed it.
- A time that the airline brings forward isn't a postponement, so the agent corrects the latest step.
  If that puts it before another promise, they have to say whether it was mistyped or brought
  forward. A mistyped one just moves to its place. If it was brought forward, the later promises go in
  the same save, and the history names them. That's refused if they aren't the ones that the form
  named.
- A step that's corrected to another step's time joins it, and that step's reason stands. A delay's
  only step can't be removed.
- Any agent can correct a live delay's departure airport, in the same save as its other fields, and
  it's checked as when a flight is opened. The flight is then free at the old airport, under all its
  numbers. The history gives the old route, and the old time zone if that changed.
- If an airport's time zone isn't known, both forms ask for it, and it can be corrected by itself. Of
  the delays now at that airport, they suggest the zone of the one that was given it last, by being
  opened or by a corrected airport or zone. Those that haven't been given one since an earlier release
  saved them count as earlier, in the order of their schedules.
- The schedule, the promises and the deadlines keep their dates and clock readings, and count by the
  new clock. The form says beforehand if that makes any of them sooner or later. Each traveler whose
  deadline it moves has the old one in their trail, and a form that was open on them has to be saved
  again. That isn't an edit, so it reaches those who are settled or have a handler too.
- That's refused if the new clock skips one of those times, or would put the promises out of order, until
  they're put right. In an hour that it shows twice, a time that isn't retyped is the first, unless it
  was the second on the old clock too.
- The forms that correct a flight or a step stay open when a colleague corrects the clock. The flight's
  also stays if the delay ends, and says why it can't be saved.
- A supervisor merges both kinds of duplicate: two reasons that mean the same, and two delays that
  are one flight.
- Steps with a merged reason are shown and compared under the other one. That merge can be undone.
- A retired reason isn't offered for a new step, but Past can still be narrowed to it.
- Two delays can be merged if they leave one airport within twelve hours, and didn't end differently.
  Their time zones have to show the same times, and the duplicate can't have a promise or a departure
  before the kept one's schedule.
- If the kept delay doesn't have the duplicate's number, the supervisor has to say whether that's a
  codeshare or was mistyped. A mistyped one is freed, and the history says so. One that's already
  merged stays, as README.md says.
- That merge can't be undone. The duplicate's link and its numbers, apart from a mistyped one, then
  lead to the delay that was kept. They move to that delay's day, so the merge is refused if one has
  another delay there. One that an earlier release left on another day leads nowhere until the flight
  is next corrected.
- When a flight's date is corrected, its promises and its travelers' deadlines stay put.
- When a merged delay's date or airport is corrected, all its numbers move with it. Correcting its
  number to one that it doesn't have frees the old one. Correcting it to a codeshare's swaps the two,
  and both still lead to the delay. A correction is refused if any of its numbers would then have two
  delays.
- That refusal links to the other delay, and speaks of a merge only if either can be merged into the
  other as they stand. Otherwise it says to log the missing times there, move the travelers, and have a
  supervisor delete this one, after reopening the other if it has ended.
- The Duplicates screen lists the newest fifty groups of delays that share a route and a schedule.
- A form suggests each time's date, and the agent can change it.
  - A new flight's schedule is put within twelve hours of now, unless the board has an older flight
    with that number, airport and time, whose promise isn't two hours overdue.
  - A traveler's deadline is put from six hours ago to eighteen ahead, counting from the schedule
    if that's still to come. So is an edited one, unless the saved one is outside those hours, and
    then it's put within twelve hours of that.
  - A departure or a promise is put from six hours before the latest promise to eighteen after it.
    But a promise with a logged step's time is taken for that step, unless the step is both twelve
    hours past and eighteen before the latest. The form that opens a flight also reaches back to
    its schedule, or twelve hours if that's less.
