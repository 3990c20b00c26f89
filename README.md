# The Delay That Keeps Growing

A log for a night travel desk. Agents record each departure time that an airline announces, its
stated reason, and how the delay ended. The app draws the promises as a staircase, and says how many
past flights at the same postponement, for the same reason, left within a traveler's spare minutes.
Calls lists the travelers of every flight by urgency, for agents to take, edit, move and settle.
Supervisors keep the reasons and merge duplicates. NOTES.md has the rules and the open questions.

## Starting it
    ADMIN_EMAIL=you@example.com ADMIN_PASSWORD=… stet run --watch

Sign in at http://127.0.0.1:8081, press "Start with the usual six" under Reasons, and invite the desk
under People. With no mail settings, each invitation's link is printed. The counts appear as delays
finish, and old flights can be entered with their dates. Any admin can demote or disable another.

To check it, run `stet prove` and `stet test --scripts`. That and `--watch` need Node 22.15 or later.

## Limits
- Correcting a flight's date doesn't move its promises or its travelers' deadlines. If all were typed
  on the wrong day, correct each step and edit each traveler. Until then, a traveler can seem to have
  a day more or less to spare.
- Correcting a small airport's time zone only changes that one delay. Any other that was logged with
  the wrong zone is corrected by itself, and has to be reopened first if it has ended.
- A mistyped number that's already in a merged delay stays, as a codeshare would. That's so if an
  earlier release merged it, or if the delay that was kept is the mistyped one. To free it, a
  supervisor deletes the delay, and it's logged again.
- Calls and the board go through every saved traveler. Each 3,000 who left in time add about 6 ms to
  both. Those under Older cost more until they're settled or removed, and with 3,000 of them the board
  opens in a tenth of a second and Calls in half a second.

## What's proved
The proofs take the store's word for its tables and indexes, and cover the calls that end without a
panic. Suggesting a time's date, and turning a typed time or flight number into the one that's saved,
are only tested.

**Logging**
- An announcement that's accepted has exactly one step on its flight's delay. If its time is new,
  the step has the reason that was heard. Every other step keeps its time, its reason and those who
  heard it, and no other delay changes. By either form, a new step goes after all the others, unless
  the agent says that the desk missed it. It's within 24 hours of the schedule, unless they confirm
  its date.
- A flight that has a delay, under any of its numbers, never gets a second. So a second agent who
  logs the same announcement adds no step. That two saves at once take turns is only tested.
  A delay is only ever found by a flight on its own day.
- On a live delay's screen, its latest promise or a later one within the week is always accepted, if
  its reason and the latest step's are neither retired nor merged, and a new one past 24 hours has its
  date confirmed. That other fair requests are accepted, and what the second agent is told, are only
  tested.
- When the latest step is corrected, its new time is the latest promise, unless the agent says that it
  was mistyped. A correction keeps every other step's time and reason, apart from those that the agent
  agreed to remove by saying that it was brought forward.
- The departure or cancellation that's saved is the one that the agent gave. A departure over 30
  minutes before the latest promise is refused unless it's confirmed. Apart from that, a live delay
  takes any that has happened, from its schedule to a week after.

**The counts**
- A live delay is compared with every finished delay in the log that had the same postponement for
  the same reason, each once and with its real ending, and with no other. Two reasons are the same
  if their chains of merges end at one reason.
- The board has every live delay, and no finished one, each with its latest promise and how those
  comparisons ended. Which travelers the board lists, and in what order, is only tested.
- Once the promise has passed, a count leaves out just the flights that would have gone already. One
  of the rest is in time exactly if its slip, added to the promise, meets the traveler's deadline.
  Spare minutes run from the promise or from now, whichever is later, so they're never more than the
  clock leaves.
- A canceled flight is always in the total and never in time, and less time never gives better odds.
  A traveler on a canceled flight needs another, with just the minutes that the clock leaves them,
  until their deadline's minute is over. They've then missed it. Neither the list of travelers nor the
  outlook follows a deadline that has gone by, and the outlook doesn't follow someone who's settled.
- The page calls these proved functions, but what it passes to them, including the time, and how it
  words their answers are only tested. So are the chart, the typical time, the Patterns screen and
  which traveler the board shows.

**The call list**
- The server lists every traveler once, unless they're settled or their flight left by their deadline,
  and nobody else. Each has their real deadline and their flight's outcome. So a canceled flight's
  travelers stay on it until they're settled.
- A shared function puts each in the group that NOTES.md gives. A canceled flight's traveler is Stranded
  until their deadline is over 24 hours past, and nobody is under Older while there's still time. What
  the page passes to it, the order, the filters and the board's count are only tested.
- Taking, handing back, editing, moving, settling and undoing each change at most one traveler, who has
  to be as the screen showed them. They keep that traveler and their trail, add one entry to it, and
  leave every delay and its history alone. What the entry says is only tested.
- While a traveler has a handler, only that person or a supervisor edits, moves, settles or removes
  them, and only that person hands them back. Someone else only takes them by confirming a takeover.
  An agent whose taking is accepted is the handler.
- A settled traveler isn't taken, edited or moved. One who's rebooked has words on how, and undoing a
  settling leaves them untaken.
- A moved traveler is on the chosen delay, which is live, and no longer on their old one. They have
  the deadline that was typed, by its clock, and the same name, note and handler.
- Removing a traveler takes only the one who was seen, and deleting a delay takes none of another's.
- The function that disabling calls frees all of that person's travelers, and nobody else's. That it's
  called is only tested. So are adding a traveler, what an edit saves, the limits on names and
  deadlines, that a stale deletion is refused, and that fair requests are accepted.

**Correcting a flight, including its airport or time zone**
- The delay keeps its links, and each step in its place, with its reason and those who heard it. It
  keeps every traveler, with their name, note, handler, settlement and trail. No other delay changes,
  and nor do its travelers.
- If the zone stays, so do the promises and deadlines. Otherwise each becomes what would be saved if its
  old date and time were typed on the new clock. That it then shows that date and time is only tested.
  A traveler's trail gains one entry if their deadline moves, and otherwise none.
- The delay only stands for flights from its corrected airport, so it leaves the old one's free.
- That the typed airport and zone are the ones saved, that fair corrections are accepted, the refusals,
  the form's warning and the words in the history and the trails are only tested.

**Merging two delays**
- The result has each promised time of both, with its reason and those who heard it, and no other.
  Where both have a time, the kept delay's reason stands. It has an outcome just if one of them did,
  every link of both, and their flight numbers on the kept delay's day, less one that was mistyped.
- If the duplicate's number is new to the kept delay, it's neither taken nor freed without the
  supervisor's answer. What the history says about it is only tested.
- Every traveler moves to it, with their handler, settlement and trail, and the duplicate's history is
  copied there.
- Flights from two airports, or over twelve hours apart, are never merged. The other refusals, and
  that a fair pair is accepted, are only tested.
- When its flight is corrected, its other numbers and its links still lead to it. A number that's
  corrected to a new one is given up.

**For every mutation, including any that's added later**
- An agent can't change the reasons, remove a delay, or save an outcome under another name or time.
  They only change a finished delay by reopening it, within an hour of finishing it themselves.
- No departure is before its schedule, or over two minutes ahead of the server's clock. No flight is
  scheduled over a week ahead, or given a date before 2000.
- No promise or departure is over a week after the schedule. A delay that an earlier release saved
  like that is let off until it's put right.
- The history is never rewritten, and a reason is never removed. One is only merged into a reason
  that stands alone. A traveler is never left on a delay that isn't in the log.

## What's checked as it runs
Every save checks that a delay's promises rise from its schedule, that no flight has two delays, that
no traveler is on two, that each step's reason is in the list, and that only a supervisor sets someone
else's name. A new release won't start on rows that have a departure before its schedule, a step with
no reason or a traveler with no delay. The compiler checks that one function alone opens a traveler's
row.

## What's only tested
- src/plain_log.tests takes generated actions on the server and on a plain list, and compares what
  they accept and show, including the call list and corrected airports. Removing a step, and the rest
  of correcting one, rest on that and on examples.
- Agents who save at once are tried in many orders, and one announcement under crashes and lost
  replies too. test/large_log.sh checks the comparisons on the built server with 3,000 flights, and
  the call list with 3,000 more. It also corrects the airport of a flight with 850 travelers.
- src/access.tests has every route refuse visitors, people who have left, and roles that it isn't
  for. It also checks that no reply to an agent or a visitor gives away an agent's email address, and
  src/travelers.tests that a visitor can't tell who is traveling.
- src/overdue.tests reads each screen's spare minutes and counts for generated flights and promises.
- site/src/time_field.tests checks the suggested dates on generated delays, and src/screens.tests
  checks each screen's links and tooltips.
- share/airport_time.tests moves times between generated pairs of zones, around their clock changes.
  src/retiming.tests corrects airports on such nights, and while colleagues save or have forms open.
- src/old_log.tests opens a log that has a flight from before 2000, and deletes that delay. It
  also opens one whose travelers were saved before the call list.
- Examples cover the rest: the forms' questions, stale screens, time zones and clock changes, and the
  figures and drawings on each screen.

## Where things are
- src/model/ has the staircase, the comparisons and merging, as plain functions with their claims.
- src/state.stet has the tables and their rules, and src/access.stet says who may do what. The other
  files in src/ are mostly the queries and mutations that the page calls.
- src/trail.stet saves each change to a traveler, and src/traveler_rules.stet has the terms for the
  claims about those changes.
- src/retiming.stet puts a delay's promises and deadlines on a corrected airport's clock.
- share/ has what both sides use: airport clocks, flight numbers, the count itself, the groups on
  Calls, and which times an agent is asked to confirm.
- site/ is the page. The .tests files are beside what they test, and src/desk.tests has their helpers.

The page uses Stet's look, icons, data_table, dialog, menus, toasts, tooltips and combobox. It leaves
out tabs, since each screen has an address, and shortcuts, since agents spend their time in text
fields, where single keys don't work. Calls has a data_table for each group, and not one grouped
table, since that scrolls in a box and starts with every group open. Stet has no charts, so the two
here are plain markup.

## Putting it online
Stet's pages are experimental, and `stet doc KNOWN.pages` lists their known bugs.

For a hosting service, run `stet release --verify --target x86_64-linux-gnu` and then `stet deploy docker`, which adds a Dockerfile and out/backup. Ship everything in out/, and give it these settings. `stet doc DEPLOY BACKUPS` has the rest.
- HOST=0.0.0.0 serves other machines, and PORT is 8080 by default. HOSTS lists the names that people call it by, separated by commas, such as notes.example.com or a router's nas.lan or nas.fritz.box. The server refuses any other, apart from an address or a local name such as localhost.
- STET_BEHIND_PROXY=https says that a proxy in front of it handles TLS. With no proxy, as on a local network, set it to `none`. Passwords and cookies then travel unencrypted.
- DATA is the folder that it saves in, which has to be on a disk that lasts. After the first start, set DATA_THERE=1, so that it won't start empty if that disk is missing. Back it up with `out/backup --from FOLDER --to NEW_FOLDER`, and never with cp.
- ADMIN_EMAIL and ADMIN_PASSWORD add an admin. Use an address that's yours, since its mail can reset the password. If no admin can sign in, a new address adds another.
- SMTP is the mail relay's HOST:PORT, and SMTP_LOGIN is user:password@HOST if it needs a login. MAIL_FROM is the sender's address, and SITE_URL is where a mail's links lead.
