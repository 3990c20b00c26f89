# Reviews

## 2027-01-09, at e57db76
Two bugs were found, and neither loses data. The program wasn't changed.

**What was tried.** The server's and the desk's screens' code was read, and then tried in scenes, and
on the built server through HTTP and Chromium. These all went as they should:
- A visitor's calls, 16 saves of one announcement at once, two airport corrections at once, and
  taking a traveler while being disabled.
- A lost reply with a restart, a killed server, and Calls while it's offline.
- Editing or moving a traveler while a colleague corrects, moves or merges what the form is about.
- Odd names, flight numbers and zones, the years 1 and 9999, extreme spare minutes, dates typed key by
  key, and 1,200 random steps on four screens.
- 850 travelers on one flight with 3,000 comparisons, where no screen or save took over two seconds.

In the cases below it's 03:00 on Monday 1 March at ORD, and flights were due at 22:00 the night before.

### Bugs
**1. A small airport's wrong time zone is still suggested after it has been corrected.**
- Input: log UA 2 from ASE, due at 23:50, and UA 3 from ASE, due at 22:00, both with America/Chicago
  by mistake. Record UA 2's departure. Correct UA 3's zone to America/Denver. Then press "Log a delay",
  and type ASE in From.
- Right answer: America/Denver. NOTES.md says that the form "suggests the one that the desk last gave
  it", and that was the last.
- What it did: it filled in America/Chicago, with no warning. An agent who leaves that logs the next
  flight an hour out, so its countdown is wrong and its travelers are Stranded an hour early. With the
  two zones the other way round, they'd seem to have an hour that they don't.

**2. A refused correction sends the desk to a merge that's impossible.**
- Input: Ann logs UA 482 from ORD by mistake, and Bo logs the same night's UA 482 from MDW. Correct
  the first one's From to MDW. Then, as a supervisor, do what the refusal says.
- Right answer: advice that works. The correction is rightly refused, and NOTES.md rules out a merge
  across two airports, so the refusal mustn't promise one unless that rule changes.
- What it did: it said "That flight already has a delay. A supervisor can merge the two." The merge
  dialog on one then says "No other delay from ORD is within twelve hours of this one", the other's
  says the same of MDW, Duplicates lists nothing, and the server refuses the pair. So the flight keeps
  two delays, which both count once they end, unless one is deleted with its steps. Correcting it to a
  made-up number at MDW does let it be merged, but nothing says so.
- Correcting a flight's date to a night that has its delay gives the same advice, and the same dead end.

### For the owner to decide
Each of these follows the ticket, NOTES.md or README.md, or isn't covered by them, and could hurt.
- **Should a correction ask about dates that the wrong airport's clock suggested?** Log ORD → NRT with
  its ends swapped, typing only the times: due at 22:00, promised for 03:30, and Pat's deadline 03:45.
  All three are put a day late, and correcting the route keeps those dates. Correcting the schedule's
  date then moves neither of the others, and the form doesn't say so. At 04:00 the flight is "Due in
  23 h 30", and Pat is under Watching with "15 min to spare", though the deadline has gone. With LHR
  at 03:50, only the deadline is a day out, and Pat has "23 h 55 to spare".
- **Should a merge ask before it ends a live delay with a far earlier departure?** UA 482 is promised
  for 04:30, and Kim must leave by 03:45. Merge in UA 428, which left at 22:40. The preview draws that
  departure, but asks nothing about it. Kim leaves Calls as if in time, and later flights are compared
  with one that left 5 h 50 before its promise. That can't be undone.
- **Should "Log a delay" say when it's joining a flight with another destination or schedule?** UA 881
  to ATL at 23:00 is added to UA 881 to SFO at 22:00, and the notice is just "The new time is logged".
  So a mistyped number gives another flight a new latest promise. It's the same for the real flight
  whose number is stuck in a merged delay, as under README.md's Limits.
- **Should the page go by the server's clock?** On a device that's an hour slow, a flight that's due in
  30 min reads "Due in 1 h 30", with no warning. Calls and its Stranded group go by the same clock.
- **Should a suggested reason hold still once the agent has begun?** Bo types 04:30 as a new time, with
  Crew already showing as the reason. Ann logs 03:30 for Maintenance, and Bo's field changes to that.
  If he doesn't notice, his step is saved and compared under Maintenance. One that he picked does stay.
- **Should a step's form stay when a colleague changes that step's time?** It closes without a word,
  and what was typed goes. If the step is later put back to that time, the form opens again by itself.
