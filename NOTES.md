# Notes
These are the rules that must always hold, and then the others that neither SPEC.md nor README.md gives.

## Rules that always hold
Who may do what:
- A visitor sees nothing of the desk's, and nobody joins without an invitation.
- An agent sees every delay and traveler. They log and correct live delays, finish them, and look
  after travelers, even once their delay has ended.
- While a traveler has a handler, only that person or a supervisor edits, moves, settles or removes
  them. Anyone may take over, after confirming from whom, and anyone may undo a settling.
- Only a supervisor adds, renames, retires or merges reasons, and merges or deletes delays.
- A finished delay is only changed by a supervisor, except that whoever finished it may reopen it
  within an hour.
- An admin is a supervisor who also gives out roles.

The log:
- Two agents who log the same announcement create one step, even if they save at once. An announcement
  is known by the time that it promises.
- A flight is its number, its departure airport and the day that it was scheduled for. It has one
  delay, however many agents open it, and a delay never stands for another day's flight.
- Each step promises a later time than the step before it, and than the schedule.
- Nobody records a departure that hasn't happened yet, or that's before the schedule.
- No form guesses which of two hours was meant. A typed time that the clock shows twice isn't saved
  until it says "first" or "second", and is asked about again if it's retyped. Only a promise that reads
  as a logged step starts with an answer, which is that step's, or the later of two. A saved time that
  isn't retyped asks nothing and keeps its hour, so on a corrected clock it's the first unless it was
  the second. Screens give such a time with its zone, as in "01:20 CST".
- A saved delay keeps its times and its zone until someone corrects them. Correcting its airport or
  zone loses no step or traveler, and changes no other delay. Its schedule, promises and deadlines then
  show the dates and times that they showed before, and count by the new clock.
- Merging two delays loses no announcement, outcome, link, traveler, handler, settlement or trail, and
  makes none up.
- A merge only gives up a flight number that the supervisor says was mistyped, and the history says so.
  The other numbers lead to the kept delay, and follow its date and airport. So a merge or a correction
  is refused if any of them would then have two delays.
- A step's reason stays in the list, and a traveler is always on a delay that's in the log.
- What a delay's history says is never rewritten.

The travelers:
- Every traveler is on Calls exactly once, unless they're settled or their flight left by their
  deadline. Only removing them or deleting their delay loses one.
- Everyone whom a heading on Calls counts can be reached there, without a reload.
- A traveler has at most one handler, who isn't disabled.
- A save is refused if its traveler has changed since the screen showed them.
- A settled traveler isn't taken, edited or moved.
- Each change to a traveler adds to their trail, which goes when they do. Their name stays out of the
  delay's history.

The counts:
- Only finished delays serve as comparisons, and each of them counts once.
- A canceled flight always counts as missing the traveler's deadline.
- No traveler is shown more spare minutes than the clock leaves them.

## Other rules that a user would notice
Logging:
- Opening a flight that's already logged adds to its delay, whose schedule and destination stand.
- If a second agent gives another reason for a step, they're told that the first stands.
- A retired reason isn't offered for a new step, but Past can still be narrowed to it.
- Both flight forms ask for the time zone of an airport that isn't well known, and it can be corrected
  by itself. It has to name a place, which any zone with an area other than Etc does. So Asia/Tokyo and
  US/Eastern are accepted, and Japan and EST aren't. The list only offers places with a word that begins
  with what was typed. Of the delays now at that airport whose zone names a place, the forms suggest the
  zone of the one that was given it last, by being opened or by a corrected airport or zone. Those that
  haven't been given one since an earlier release saved them count as earlier, in the order of their
  schedules.
- A form suggests each time's date, and the agent can change it.
  - A new flight's schedule is put within twelve hours of now, unless the board has an older flight
    with that number, airport and time, whose promise isn't two hours overdue.
  - A traveler's deadline is put from six hours ago to eighteen ahead, counting from the schedule
    if that's still to come. So is an edited one, unless the saved one is outside those hours, and
    then it's put within twelve hours of that.
  - A departure or a promise is put from six hours before the latest promise to eighteen after it.
    But a promise with a logged step's time is taken for that step, unless the step is both twelve
    hours past and eighteen before the latest. The form that opens a flight also reaches back to
    its schedule, or twelve hours if that's less.
- A flight from before 2000 that an earlier release saved stays until a supervisor deletes its delay.

The counts:
- Besides its main count, the outlook gives one for the flights that had no further postponement.
- The spare minutes that an agent types run from the same moment as a traveler's. With no traveler
  waiting, there are sixty.
- Once the promise has passed, the outlook says how many flights it has left out. Its chart and figures
  measure from the promise.
- The outlook follows the traveler who was picked, or else the one whose deadline is next. The board's
  card follows the next too, and leaves them once their deadline has passed or they're settled.

The travelers:
- A traveler can be added to a live or a canceled flight. They stay listed after it ends, until someone
  moves or removes them.
- A deadline has to be in the week from the schedule when it's typed, and then stands whatever happens
  to the schedule. An edit only checks what it changes, and one that changes nothing isn't in the trail.
- A delay can't be given a name that it already lists, even a settled traveler's, by adding, renaming
  or moving. A merge keeps both delays' entries, and each can still be edited.
- Calls has four groups, in this order. Within each, the deadline that really comes first leads, and
  then names go alphabetically, whatever their case or accents.
  - Stranded: the flight was canceled or left too late, or the deadline's minute is over.
  - At risk: the latest promise is after the deadline, or under half of their count were in time.
  - Watching: the rest, even with no count.
  - Older, which is folded: anyone whose deadline is over 24 hours past.
- A group has pages whenever it doesn't fit on one, which holds a hundred unless the agent chose fewer.
  Its heading counts them all.
- Calls can be narrowed to mine or to untaken, and its groups then count just those. While anyone is
  Stranded, the board says how many in all, links to Calls, and doesn't call it a quiet night.
- If two agents take a traveler at once, the loser is told who won.
- A disabled person's travelers each have that in their trail, and don't go back to them if they're
  enabled again.
- A traveler is settled as not traveling, or as rebooked, with words on how that are no longer than a
  note. They keep their handler until that's undone. On Calls, the notice that they're settled has an
  Undo.
- A trail gives the old deadline or flight where that changed, but not an old name or note. A merge
  isn't in it, and doesn't count as a change to the traveler. One whom an earlier release saved starts
  untaken and unsettled, with an empty trail.
- A traveler's form stays open whatever happens to their row. If a save is refused because they've
  changed, it shows the change and keeps what was typed, so it can be sent again.

Correcting:
- A time that the airline brings forward isn't a postponement, so the agent corrects the latest step.
  If that puts it before another promise, they have to say whether it was mistyped or brought
  forward. A mistyped one just moves to its place. If it was brought forward, the later promises go in
  the same save, and the history names them. That's refused if they aren't the ones that the form
  named.
- A step that's corrected to another step's time joins it, and that step's reason stands. A delay's
  only step can't be removed.
- A flight's airport is corrected in the same save as its other fields, and is checked as when a flight
  is opened. The history gives the old route, and the old time zone if that changed.
- The form says beforehand if the new clock makes any time sooner or later. The correction is refused
  if that clock skips one of them, or would put the promises out of order. A traveler whose deadline it
  moves counts as changed, even one who's settled or has a handler.
- The forms that correct a flight or a step stay open when a colleague corrects the clock. The flight's
  also stays if the delay ends, and says why it can't be saved.
- Correcting a merged delay's number to one of its codeshares' swaps the two.
- A correction that's refused for another delay links to that one, and speaks of a merge only if either
  can be merged into the other as they stand. Otherwise it says to log the missing times there, move the
  travelers, and have a supervisor delete this one, after reopening the other if it has ended.
- A delay isn't deleted if it or its travelers have changed since the supervisor's screen showed it.

Merging:
- Steps with a merged reason are shown under the other one. That merge can be undone.
- Two delays can be merged if they leave one airport within twelve hours, and didn't end differently.
  Their time zones have to show the same times, and the duplicate can't have a promise or a departure
  before the kept one's schedule.
- A merged number that an earlier release left on another day leads nowhere until the flight is next
  corrected.
- The Duplicates screen lists the newest fifty groups of delays that share a route and a schedule.
