# The Delay That Keeps Growing

Airlines often postpone one flight again and again. This web app helps the agents on a night travel
desk to judge whether a traveler can afford to wait. They log each departure time that's announced,
the reason that's given, and in the end the departure or the cancellation. The app draws those promises
as a staircase. It then counts how many past flights, at the same postponement and for the same reason,
left within the traveler's spare minutes.

The Calls screen lists every flight's travelers by urgency, so that agents can share them out.
Supervisors keep the list of reasons, and merge duplicates. SPEC.md is the owner's brief, and NOTES.md
has the rules that this page leaves out.

## Trying it
You need Stet, and Node 22.15 or later. Start the app from this folder:

    ADMIN_EMAIL=you@example.com ADMIN_PASSWORD=try-the-night-desk stet run --watch

Open http://127.0.0.1:8081, and sign in with that address and password. These steps go from an empty
desk to a traveler's count, at any hour. Every time is typed and shown by the departure airport's clock.
A form suggests each time's date, so only change the dates that a step names.

1. Go to Reasons, and press "Start with the usual six".
2. Give the desk a past flight. Go to Live, and press "Log a delay". Type AA 1 from ORD to SFO,
   scheduled for 22:00 and postponed to 23:00, and choose Crew as the reason. Change the schedule's
   date to 10 February 2025, and press "Log the delay".
3. Press "It departed", type 23:20, and press "Record the departure".
4. Log AA 2 as in step 2, and record that it departed at 00:30.
5. Log AA 3 as in step 2. Press "It was canceled", and then "Record the cancellation".
6. Log UA 482 as in step 2, but with tomorrow as its schedule's date. This one stays live.
7. Press "Add a traveler". Type Kim as the name and 23:45 under "Must leave by", and press "Add".

Kim's row now reads "45 min to spare · 1 of 3 in time". AA 1 left 20 minutes after its promise, which
would be soon enough for her. AA 2 took 90, and AA 3 never left. Calls has her under "At risk".

To add your colleagues, invite them under People. With no mail settings, the server prints each
invitation's link. Any admin can demote or disable another.

## What's proved
`stet prove` proves these rules for every input, of the server and of the functions that the page counts
with. The proofs trust Stet's store, and say nothing about a call that crashes. They don't cover the
screens, and "What's only tested" lists what else they leave out.

### The three rules in SPEC.md
1. **Two agents who log the same announcement create one step.** A flight never gets a second delay,
   under any of its numbers, and a time that's already a step doesn't make another.
2. **Only finished delays serve as comparisons, and each counts once.** A live delay on its second
   postponement, say, is compared with every finished delay that had a second for the same reason,
   whatever came before or after, and with no other. Merged reasons count as one. A flight that was
   logged as two delays counts twice until they're merged.
3. **A canceled flight always counts as missing the deadline.** It's always in the total, and no number
   of spare minutes puts it in time.

### The counts
- A past flight's slip is how long after its promise, at that postponement, it really left. It's in time
  exactly if that slip, added to the latest promise, meets the traveler's deadline. Once the promise has
  passed, a count leaves out just the flights that would have gone already.
- Spare minutes run from the promise or from now, whichever is later, so they're never more than the
  clock leaves. Less time never gives better odds.
- A traveler's row and the outlook never give odds on a deadline that has gone by, and the outlook never
  follows someone who's settled.
- A traveler on a canceled flight needs another, with just the minutes that the clock leaves them,
  until their deadline's minute is over. They've then missed it.
- The board has every live delay and no finished one, each with its latest promise and comparisons.

### Logging
- An announcement that's accepted has one step on its flight's delay, and never joins another day's.
  A new step has the reason that was heard. Every other step keeps its time, its reason and those who
  heard it, and no other delay changes.
- A new step goes after all the others, unless the agent says that the desk missed it. It's within
  24 hours of the schedule, unless they confirm its date.
- While the reason given and the latest step's are neither retired nor merged, a live delay's screen
  accepts its latest promise again, or a later one within the week, once any far date is confirmed.
- A corrected latest step stays the latest, unless the agent says that it was mistyped. Every other
  step keeps its time and reason, apart from those that the agent agreed to remove.
- The departure or cancellation that's saved is the one that the agent gave. A live delay takes any
  departure that has happened, from its schedule to a week after, but one that's over 30 minutes before
  the latest promise has to be confirmed.
- A new promise or a departure that the clock shows twice is refused unless it says which is meant.

### Travelers
- The server lists every traveler for Calls once, with their real deadline and their flight's outcome,
  unless they're settled or their flight left by their deadline. It lists nobody else.
- Each is in the group that NOTES.md gives. So a canceled flight's traveler is Stranded until their
  deadline is over 24 hours past, and nobody is under Older while there's still time.
- Taking, handing back, editing, moving, settling or undoing changes just that traveler, and only if
  nobody has changed them since the screen showed them. It adds one entry to their trail, and leaves
  every delay and its history alone.
- While a traveler has a handler, only that person or a supervisor edits, moves, settles or removes
  them, and only that person hands them back. Someone else only takes them by confirming a takeover.
- A settled traveler isn't taken, edited or moved. One who's rebooked has words on how, and undoing a
  settling leaves them untaken.
- A moved traveler is on the chosen delay, which is live, and no longer on their old one. They have
  the deadline that was typed, by its clock, and the same name, note, handler and earlier trail.
- Removing a traveler takes only the one who was seen. Deleting a delay takes nobody from a delay that
  stays. Handing back a disabled person's travelers frees all of theirs, and nobody else's.

### Correcting a flight, and merging two delays
- A corrected delay keeps its links, steps and travelers, and stands only for flights from its corrected
  airport. A number that's corrected to a new one is given up, and the delay's other numbers still lead
  to it. No other delay changes, and nor do its travelers.
- If the zone stays, so do the promises and deadlines. Otherwise each becomes what would be saved if its
  old date and time were typed on the new clock. Nothing else about a step or a traveler changes, except
  that a deadline which moves adds one entry to the trail.
- A merged delay has each promised time of both, with its reason and those who heard it, and no other.
  Where both have a time, the kept delay's reason stands. It has an outcome just if one of them did,
  every link and traveler of both, and the duplicate's history.
- It has their flight numbers on the kept delay's day, less one that was mistyped. A number that's new
  to the kept delay is neither taken nor freed until the supervisor says which it is.
- Flights from two airports, or over twelve hours apart, are never merged.

### Every save, including any kind that's added later
- An agent can't change the reasons, remove a delay, or save an outcome under another name or time.
  They only change a finished delay by reopening it, within an hour of finishing it themselves.
- No departure is before its schedule, or over two minutes ahead of the server's clock. No flight is
  scheduled over a week ahead, or given a date before 2000 by its airport's calendar.
- No promise or departure is over a week after the schedule. A delay that an earlier release saved
  like that is let off until it's put right.
- No airport is given a time zone that has no area, such as EST, or one under Etc. A delay that an
  earlier release saved with one can keep it, but not take it to another airport.
- The history is never rewritten, and a reason is never removed. Nothing is merged into a reason
  that's already been merged away.
- A delay that's deleted or merged away leaves no traveler behind.

## What's checked as it runs
Every save checks that a delay's promises rise from its schedule, that no flight has two delays, that
a traveler is on just one delay and it's in the log, that each step's reason is in the list, and that
only a supervisor sets someone else's name. A new release won't start on rows that have a departure
before its schedule, a step with no reason or a traveler with no delay. The compiler checks that one
function alone opens a traveler's row.

## What's only tested
`stet test --scripts` runs the tests. These parts are tested, and not proved:
- **The page.** No proof covers what it sends to the server, what it passes to the proved functions,
  such as the time now, or how it words their answers. Nor does one cover the chart, the typical time,
  Patterns, the order and filters on Calls, or which travelers the board shows and counts.
- **Saving at once.** The proof of one step takes two saves in turn. Tests show that the store makes
  them take turns, and what the second agent is told.
- **Typing.** Tests check the suggested dates, hours and zones, and how a typed time or flight number
  becomes the one that's saved. They check that a correction, a schedule or a deadline asks which hour
  is meant.
- **Corrections.** Tests check that a step is removed, that a corrected step or flight is saved as it
  was typed, and that a new clock shows the same dates and times. They cover the refusals, their advice
  and the form's warning too.
- **Travelers.** Tests cover adding one, what an edit saves, and the limits on names and deadlines. They
  check that disabling someone hands their travelers back.
- **The rest.** Tests cover a merge's other refusals, and what a history or a trail says. They check
  that a deletion takes just the chosen delay, and is refused if that has changed. Unless a rule above
  says that a fair request is accepted, that's only tested too.

Most tests are scenes, which run the real page against the real server. These go further:
- src/plain_log.tests takes generated actions on both the server and a plain list, and compares them.
- Agents who save at once are tried in many orders, and one announcement under crashes and lost replies.
- src/access.tests has every route refuse visitors, people who have left, and roles that it isn't for.
  It also checks that no reply gives an agent's email address to another agent or a visitor, and
  src/travelers.tests that a visitor can't tell who is traveling.
- Each screen's counts, the pages on Calls, the suggested dates and zones, and the changes of the clocks
  are tried on generated inputs.
- src/old_log.tests opens logs that earlier releases wrote, and src/walkthrough.tests follows the steps
  under "Trying it" at each hour of the day.
- test/large_log.sh runs the built server with thousands of flights, and one that has 850 travelers.

## Limits
- In the hour that the clocks repeat, agents say which 01:20 they mean. Agents who answer differently
  log different times, so one announcement can become two steps. Correcting one to the other joins them.
- In a few past changes of the clocks, such as Moscow's in 2014, both hours have the same abbreviation.
  The forms still say "first" and "second", but the screens can't tell the two apart.
- A delay's heading names only its schedule's zone, so it says "Times are ORD's (CDT)" all through the
  night when that becomes CST.
- Correcting a flight's date doesn't move its promises or its travelers' deadlines. If all were typed
  on the wrong day, correct each step and edit each traveler. Until then, a traveler can seem to have
  a day more or less to spare.
- Correcting an airport keeps the dates that the wrong airport's clock suggested, and doesn't ask about
  them. If ORD → NRT was logged with its ends swapped, its times can stay a day late until each is
  corrected.
- Correcting a small airport's time zone only changes that one delay. Any other that was logged with
  the wrong zone is corrected by itself, and has to be reopened first if it has ended.
- A mistyped number that's already in a merged delay stays, as a codeshare would. That's so if an
  earlier release merged it, or if the delay that was kept is the mistyped one. To free it, a
  supervisor deletes the delay, and it's logged again.
- A merge doesn't ask before it ends a live delay with the duplicate's departure, however early that
  was. Its travelers can then leave Calls as if in time, and it can't be undone, so read the preview.
- "Log a delay" doesn't say when it joins a flight with another destination or schedule. So a mistyped
  number can give another flight a new latest promise.
- Countdowns, spare minutes and the groups on Calls go by the agent's device, with no warning if its
  clock is wrong.
- The reason that's suggested for a new time follows the latest step's, even while the agent is typing.
  One that they picked stays.
- A step's form closes without a word if a colleague changes that step's time, and what was typed goes.
  It opens again if the step is put back to that time.
- Nobody can be added to a flight that has left, even if it left too late for them. To get them onto
  Calls, reopen the delay, add them, and record the departure again.
- A long staircase opens at its schedule, so the latest promise has to be scrolled to. That's from about
  the 10th postponement on a desktop, and the 5th on a phone.
- Past only finds a number as the app spells it, so "AA 007" and "aa-7" don't find AA 7.
- Calls and the board go through every saved traveler. Each 3,000 who left in time add about 6 ms to
  both. Those under Older cost more until they're settled or removed, and with 3,000 of them the board
  opens in a tenth of a second and Calls in half a second.

## Where things are
- src/model/ has the staircase, the comparisons and merging, as plain functions with their claims.
- src/state.stet has the tables and their rules, and src/access.stet says who may do what.
  src/entries.stet checks what agents type, and src/shown.stet builds the delays and travelers that the
  page gets. The other files in src/ are mostly the queries and mutations that the page calls.
- A call's address has its module's name. So the files in src/corrections/ are parts of
  src/corrections.stet, and src/last_zone.stet is a part of src/announcements.stet.
- src/retiming.stet puts a delay's promises and deadlines on a corrected airport's clock, and
  src/clashes.stet refuses a correction that would give a flight two delays.
- src/trail.stet saves each change to a traveler, and src/traveler_rules.stet has the terms for the
  claims about those changes.
- share/ has what both sides use: airport clocks, flight numbers, the count itself, the groups on
  Calls, which times an agent is asked to confirm, and a clash's code.
- site/src/ is the page. Its forms share time_field.stet and zone_field.stet, time_guess.stet suggests a
  time's date and hour, and latest.stet finds a delay's latest promise.
- The .tests files are beside what they test, or are named for a subject. src/desk.tests has the helpers
  that scenes share, apart from those for accounts, which are in src/account.tests and src/people.tests.

Spec functions, the rules' own arithmetic in src/state.stet and the plain list in src/plain_log.tests
repeat some of the code on purpose, so that one slip can't change both. Keep them apart from it.

The page uses Stet's look, icons, data_table, dialog, menus, toasts, tooltips and combobox. It leaves
out tabs, since each screen has an address, and shortcuts, since agents spend their time in text
fields, where single keys don't work. Calls has a data_table for each group, and not one grouped
table, since that scrolls in a box and starts with every group open. Stet has no charts, so the two
here are plain markup.

## Putting it online
Stet's pages are experimental, so try each release in the desk's own browsers.

Run `stet release --verify --target x86_64-linux-gnu`, which writes the server to out/main with the page
inside it. Then run `stet deploy docker`, which adds a Dockerfile and out/backup. Some copies of Stet
leave that command's tools out. Ship everything in out/, and give the server these settings:
- HOST=0.0.0.0 serves other machines, and PORT is 8080 by default. HOSTS lists the names that people call it by, separated by commas, such as notes.example.com or a router's nas.lan or nas.fritz.box. The server refuses any other, apart from an address or a local name such as localhost.
- STET_BEHIND_PROXY=https says that a proxy in front of it handles TLS. With no proxy, as on a local network, set it to `none`. Passwords and cookies then travel unencrypted.
- DATA is the folder that it saves in, which has to be on a disk that lasts. After the first start, set DATA_THERE=1, so that it won't start empty if that disk is missing. Back it up with `out/backup --from FOLDER --to NEW_FOLDER`, and never with cp.
- ADMIN_EMAIL and ADMIN_PASSWORD add an admin. Use an address that's yours, since its mail can reset the password. If no admin can sign in, a new address adds another.
- SMTP is the mail relay's HOST:PORT, and SMTP_LOGIN is user:password@HOST if it needs a login. MAIL_FROM is the sender's address, and SITE_URL is where a mail's links lead.

Back up before each new release, since an older one may not open the data that a newer one has saved.
