# The Delay That Keeps Growing

A log for a night travel desk. Agents record each departure time that an airline announces, its
stated reason, and how the delay ended. The app draws the promises as a staircase, and says how many
past flights at the same postponement, for the same reason, left within a traveler's spare minutes.
Supervisors keep the reasons and merge duplicates. NOTES.md has the rules and the open questions.

## Starting it
    ADMIN_EMAIL=you@example.com ADMIN_PASSWORD=… stet run --watch

Sign in at http://127.0.0.1:8081, press "Start with the usual six" under Reasons, and invite the desk
under People. With no mail settings, each invitation's link is printed. The counts appear as delays
finish, and old flights can be entered with their dates. Any admin can demote or disable another.

To check it, run `stet prove` and `stet test --scripts`. That and `--watch` need Node 22.15 or later.

## What's proved
- Adding an announcement to a staircase adds a step only if its time is new, and keeps every other
  step's time and reason. Finding the right delay, and reading the typed time, are only tested.
- Of the delays that are looked up for a comparison, just the finished ones that reached the same
  postponement for one of the reason's ids are used, each once and with its real ending. The lookup,
  and working out which reasons were merged, are only tested.
- A flight is counted as in time exactly if it left within the spare minutes. A canceled one is
  always in the total and never in time, and less time never gives better odds.
- Joining two delays keeps every promised time and the outcome of both. Moving their travelers and
  history is only tested.
- No mutation lets an agent change the reasons or remove a delay, or change a finished delay unless
  they finished it in the last hour. None rewrites the history, or saves a departure that's over
  two minutes ahead of the server's clock.

Every save also checks that a delay's promises rise, and that no flight has two delays. The compiler
checks that one function alone opens a traveler's row.

## What's only tested
Everything else: agents saving at once, lost replies, crashes and stale screens, time zones and clock
changes, keeping visitors out, and the figures and drawings on each screen. test/large_log.sh checks
the counts on the built server with 3,000 flights.

## Where things are
- src/model/ has the staircase, the comparisons and merging, as plain functions with their claims.
- src/state.stet has the tables and their rules, and src/access.stet says who may do what. The other
  files in src/ are mostly the queries and mutations that the page calls.
- share/ has what both sides use: airport clocks, flight numbers and the count itself.
- site/ is the page. The .tests files are beside what they test, and src/desk.tests has their helpers.

The page uses Stet's look, icons, data_table, dialog, menus, toasts, tooltips and combobox. It leaves
out tabs, since each screen has an address, and shortcuts, since agents spend their time in text
fields, where single keys don't work. Stet has no charts, so the two here are plain markup.

## Putting it online
Stet's pages are experimental, and `stet doc KNOWN.pages` lists their known bugs.

For a hosting service, run `stet release --verify --target x86_64-linux-gnu` and then `stet deploy docker`, which adds a Dockerfile and out/backup. Ship everything in out/, and give it these settings. `stet doc DEPLOY BACKUPS` has the rest.
- HOST=0.0.0.0 serves other machines, and PORT is 8080 by default. HOSTS lists the names that people call it by, separated by commas, such as notes.example.com or a router's nas.lan or nas.fritz.box. The server refuses any other, apart from an address or a local name such as localhost.
- STET_BEHIND_PROXY=https says that a proxy in front of it handles TLS. With no proxy, as on a local network, set it to `none`. Passwords and cookies then travel unencrypted.
- DATA is the folder that it saves in, which has to be on a disk that lasts. After the first start, set DATA_THERE=1, so that it won't start empty if that disk is missing. Back it up with `out/backup --from FOLDER --to NEW_FOLDER`, and never with cp.
- ADMIN_EMAIL and ADMIN_PASSWORD add an admin. Use an address that's yours, since its mail can reset the password. If no admin can sign in, a new address adds another.
- SMTP is the mail relay's HOST:PORT, and SMTP_LOGIN is user:password@HOST if it needs a login. MAIL_FROM is the sender's address, and SITE_URL is where a mail's links lead.
