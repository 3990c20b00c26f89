# The Delay That Keeps Growing

A log for a night travel desk. Agents record each departure time that an airline announces, its
stated reason, and how the delay ended. The app draws the promises as a staircase, and says how many
past flights at the same postponement, for the same reason, left within a traveler's spare minutes.
Calls lists the travelers of every flight by urgency, for agents to take, edit, move and settle.
Supervisors keep the reasons and merge duplicates. NOTES.md has the rules and the open questions.

## Starting it
    ADMIN_EMAIL=you@example.com ADMIN_PASSWORD=… stet run --watch

Sign in at http://127.0.0.1:8081, press "Start with the usual six" under Reasons, and invite the desk
under People. With no mail settings, each invitation's link is printed. The counts appear as delays
finish, and old flights can be entered with their dates. Any admin can demote or disable another.

To check it, run `stet prove` and `stet test --scripts`. That and `--watch` need Node 22.15 or later.

## Limits
- In the hour that the clocks repeat, agents say which 01:20 they mean. Agents who answer differently
  log different times, so one announcement can become two steps. Correcting one to the other joins them.
- Correcting a flight's date doesn't move its promises or its travelers' deadlines. If all were typed
  on the wrong day, correct each step and edit each traveler. Until then, a traveler can seem to have
  a day more or less to spare.
- Correcting an airport keeps the dates that the wrong airport's clock suggested, and doesn't ask about
  them. If ORD → NRT was logged with its ends swapped, its times can stay a day late until each is
  corrected.
- Correcting a small airport's time zone only changes that one delay. Any other that was logged with
  the wrong zone is corrected by itself, and has to be reopened first if it has ended.
- A mistyped number that's already in a merged delay stays, as a codeshare would. That's so if an
  earlier release merged it, or if the delay that was kept is the mistyped one. To free it, a
  supervisor deletes the delay, and it's logged again.
- A merge doesn't ask before it ends a live delay with the duplicate's departure, however early that
  was. Its travelers can then leave Calls as if in time, and it can't be undone, so read the preview.
- "Log a delay" doesn't say when it joins a flight with another destination or schedule. So a mistyped
  number can give another flight a new latest promise.
- Countdowns, spare minutes and the groups on Calls go by the agent's device, with no warning if its
  clock is wrong.
- The reason that's suggested for a new time follows the latest step's, even while the agent is typing.
  One that they picked stays.
- A step's form closes without a word if a colleague changes that step's time, and what was typed goes.
  It opens again if the step is put back to that time.
- Nobody can be added to a flight that has left, even if it left too late for them. To get them onto
  Calls, reopen the delay, add them, and record the departure again.
- A long staircase opens at its schedule, so the latest promise has to be scrolled to. That's from about
  the 10th postponement on a desktop, and the 5th on a phone.
- Past only finds a number as the app spells it, so "AA 007" and "aa-7" don't find AA 7.
- Calls and the board go through every saved traveler. Each 3,000 who left in time add about 6 ms to
  both. Those under Older cost more until they're settled or removed, and with 3,000 of them the board
  opens in a tenth of a second and Calls in half a second.

## What's proved
These rules are proved of the server, and of the functions that the page counts with. The proofs trust
Stet's store, and say nothing about a call that crashes. Throughout, these parts are only tested:
- The page itself: what it sends to the server and passes to those functions, and how it words their
  answers. That includes the time now, which is by the agent's device.
- Suggesting a date or a time zone, and turning a typed time or flight number into the one that's saved.
- What the entries in a history or a trail say.
- That a fair request is accepted, except where a rule below says so.

**Logging**
- An announcement that's accepted has exactly one step on its flight's delay. If its time is new,
  the step has the reason that was heard. Every other step keeps its time, its reason and those who
  heard it, and no other delay changes. By either form, a new step goes after all the others, unless
  the agent says that the desk missed it. It's within 24 hours of the schedule, unless they confirm
  its date.
- Logging a flight that has a delay, under any of its numbers, never opens a second, and never joins
  another day's. So a second agent who logs the same announcement adds no step. That two saves at once
  take turns, and what the second agent is told, are only tested.
- A live delay's screen always accepts its latest promise again, or a later one within the week, once
  any date that it asks about is confirmed. That's proved where neither the reason given nor the latest
  step's is retired or merged.
- When the latest step is corrected, it stays the latest, unless the agent says that it was mistyped.
  Every other step keeps its time and reason, apart from those that the agent agreed to remove. That the
  corrected step gets the time and reason that were typed is only tested.
- The departure or cancellation that's saved is the one that the agent gave. A departure over 30
  minutes before the latest promise is refused unless it's confirmed. Apart from that, a live delay
  takes any that has happened, from its schedule to a week after.
- Whatever else is right about it, a new promise or a departure that the clock shows twice is refused
  unless it says which. That's only tested of corrections, schedules and deadlines, and so is which
  answer a form starts on.

**The counts**
- A live delay on its second postponement, say, is compared with every finished delay that had a second
  for the same reason, and with no other. Each counts once, with its real ending, and merged reasons
  count as one. A flight that was logged as two delays counts twice until they're merged.
- The board has every live delay, and no finished one, each with its latest promise and how those
  comparisons ended. Which travelers the board lists, and in what order, is only tested.
- Once the promise has passed, a count leaves out just the flights that would have gone already. One
  of the rest is in time exactly if its slip, added to the promise, meets the traveler's deadline.
  Spare minutes run from the promise or from now, whichever is later, so they're never more than the
  clock leaves.
- A canceled flight is always in the total and never in time, and less time never gives better odds.
- A traveler on a canceled flight needs another, with just the minutes that the clock leaves them,
  until their deadline's minute is over. They've then missed it.
- A traveler's row and the outlook never give odds on a deadline that has gone by, and the outlook never
  follows someone who's settled.
- The chart, the typical time, the Patterns screen and which traveler the board shows are only tested.

**The call list**
- The server lists every traveler once, unless they're settled or their flight left by their deadline,
  and nobody else. Each has their real deadline and their flight's outcome. So a canceled flight's
  travelers stay on it until they're settled.
- Each is in the group that NOTES.md gives. A canceled flight's traveler is Stranded until their deadline
  is over 24 hours past, and nobody is under Older while there's still time. The order, the filters and
  the board's count are only tested.
- Taking, handing back, editing, moving, settling or undoing changes just that traveler, and only if
  nobody has changed them since the screen showed them. It adds one entry to their trail, and leaves
  every delay and its history alone.
- While a traveler has a handler, only that person or a supervisor edits, moves, settles or removes
  them, and only that person hands them back. Someone else only takes them by confirming a takeover,
  and is then the handler. Any agent can still undo a settling, or correct the flight's clock, which
  moves the deadline.
- A settled traveler isn't taken, edited or moved. One who's rebooked has words on how, and undoing a
  settling leaves them untaken.
- A moved traveler is on the chosen delay, which is live, and no longer on their old one. They have
  the deadline that was typed, by its clock, and the same name, note and handler.
- Removing a traveler takes only the one who was seen. Deleting a delay takes nobody from a delay that
  stays. That it deletes just the chosen delay, and is refused if that has changed, is only tested.
- Handing back a disabled person's travelers frees all of theirs, and nobody else's. That disabling
  someone sets this off is only tested.
- Adding a traveler, what an edit saves, and the limits on names and deadlines are only tested.

**Correcting a flight, including its airport or time zone**
- The delay keeps its links, and each step in its place, with its reason and those who heard it. It
  keeps every traveler, with their name, note, handler, settlement and trail. No other delay changes,
  and nor do its travelers.
- If the zone stays, so do the promises and deadlines. Otherwise each becomes what would be saved if its
  old date and time were typed on the new clock, as the first of two unless it was a second. That it then
  shows that date and time is only tested. A traveler's trail gains one entry if their deadline moves,
  and otherwise none.
- The delay only stands for flights from its corrected airport, so it leaves the old one's free.
- That the number, airports, zone and schedule are saved as they were typed is only tested. So are the
  refusals, their advice and the form's warning.

**Merging two delays**
- The result has each promised time of both, with its reason and those who heard it, and no other.
  Where both have a time, the kept delay's reason stands. It has an outcome just if one of them did,
  every link of both, and their flight numbers on the kept delay's day, less one that was mistyped.
- If the duplicate's number is new to the kept delay, it's neither taken nor freed without the
  supervisor's answer.
- Every traveler moves to it, with their handler, settlement and trail, and the duplicate's history is
  copied there.
- Flights from two airports, or over twelve hours apart, are never merged. The other refusals are only
  tested.
- When its flight is corrected, its other numbers and its links still lead to it. A number that's
  corrected to a new one is given up.

**For every kind of save, including any that's added later**
- An agent can't change the reasons, remove a delay, or save an outcome under another name or time.
  They only change a finished delay by reopening it, within an hour of finishing it themselves.
- No departure is before its schedule, or over two minutes ahead of the server's clock. No flight is
  scheduled over a week ahead, or given a date before 2000.
- No promise or departure is over a week after the schedule. A delay that an earlier release saved
  like that is let off until it's put right.
- No airport is given a time zone that has no area, such as EST, or one under Etc. A delay that an
  earlier release saved with one can keep it, but not take it to another airport.
- The history is never rewritten, and a reason is never removed. Nothing is merged into a reason
  that's already been merged away.
- A delay that's deleted or merged away leaves no traveler behind.

## What's checked as it runs
Every save checks that a delay's promises rise from its schedule, that no flight has two delays, that
a traveler is on just one delay and it's in the log, that each step's reason is in the list, and that
only a supervisor sets someone else's name. A new release won't start on rows that have a departure
before its schedule, a step with no reason or a traveler with no delay. The compiler checks that one
function alone opens a traveler's row.

## What's only tested
- src/plain_log.tests takes generated actions on the server and on a plain list, and compares what
  they accept and show, including the call list and corrected airports. Removing a step, and the rest
  of correcting one, rest on that and on examples.
- Agents who save at once are tried in many orders, and one announcement under crashes and lost
  replies too. test/large_log.sh checks the comparisons on the built server with 3,000 flights, and
  the call list with 3,000 more. It also corrects the airport of a flight with 850 travelers, and asks
  for the time zone of one with 3,000 delays.
- src/access.tests has every route refuse visitors, people who have left, and roles that it isn't
  for. It also checks that no reply to an agent or a visitor gives away an agent's email address, and
  src/travelers.tests that a visitor can't tell who is traveling.
- src/call_list.tests reads every page of a group on Calls as it grows and shrinks.
- src/overdue.tests reads each screen's spare minutes and counts for generated flights and promises.
- site/src/time_guess.tests checks the suggested dates on generated delays, and src/screens.tests
  checks each screen's links and tooltips.
- share/airport_time.tests moves times between generated pairs of zones, around their clock changes.
  src/retiming.tests corrects airports on such nights, and while colleagues save or have forms open.
- src/repeated_hour.tests types a time that the clock shows twice in every form, and gives each answer.
- src/zones.tests checks the suggested time zone after generated corrections, merges and deletions.
- src/clashes.tests follows the advice of each correction that's refused for another delay.
- src/old_log.tests opens a log that has a flight from before 2000, and deletes that delay. It
  also opens one whose travelers were saved before the call list, and one that has EST as a zone.
- Examples cover the rest: the forms' questions, stale screens, time zones and clock changes, and the
  figures and drawings on each screen.

## Where things are
- src/model/ has the staircase, the comparisons and merging, as plain functions with their claims.
- src/state.stet has the tables and their rules, and src/access.stet says who may do what. The other
  files in src/ are mostly the queries and mutations that the page calls.
- src/trail.stet saves each change to a traveler, and src/traveler_rules.stet has the terms for the
  claims about those changes.
- src/retiming.stet puts a delay's promises and deadlines on a corrected airport's clock.
- share/ has what both sides use: airport clocks, flight numbers, the count itself, the groups on
  Calls, and which times an agent is asked to confirm.
- site/ is the page. The .tests files are beside what they test, and src/desk.tests has their helpers.

The page uses Stet's look, icons, data_table, dialog, menus, toasts, tooltips and combobox. It leaves
out tabs, since each screen has an address, and shortcuts, since agents spend their time in text
fields, where single keys don't work. Calls has a data_table for each group, and not one grouped
table, since that scrolls in a box and starts with every group open. Stet has no charts, so the two
here are plain markup.

## Putting it online
Stet's pages are experimental, and `stet doc KNOWN.pages` lists their known bugs.

For a hosting service, run `stet release --verify --target x86_64-linux-gnu` and then `stet deploy docker`, which adds a Dockerfile and out/backup. Ship everything in out/, and give it these settings. `stet doc DEPLOY BACKUPS` has the rest.
- HOST=0.0.0.0 serves other machines, and PORT is 8080 by default. HOSTS lists the names that people call it by, separated by commas, such as notes.example.com or a router's nas.lan or nas.fritz.box. The server refuses any other, apart from an address or a local name such as localhost.
- STET_BEHIND_PROXY=https says that a proxy in front of it handles TLS. With no proxy, as on a local network, set it to `none`. Passwords and cookies then travel unencrypted.
- DATA is the folder that it saves in, which has to be on a disk that lasts. After the first start, set DATA_THERE=1, so that it won't start empty if that disk is missing. Back it up with `out/backup --from FOLDER --to NEW_FOLDER`, and never with cp.
- ADMIN_EMAIL and ADMIN_PASSWORD add an admin. Use an address that's yours, since its mail can reset the password. If no admin can sign in, a new address adds another.
- SMTP is the mail relay's HOST:PORT, and SMTP_LOGIN is user:password@HOST if it needs a login. MAIL_FROM is the sender's address, and SITE_URL is where a mail's links lead.
