# Reviews

## 2027-01-09, at e57db76
Two bugs were found, and neither loses data. The program wasn't changed.

**What was tried.** The server's and the desk's screens' code was read, and then tried in scenes, and
on the built server through HTTP and Chromium. These all went as they should:
- A visitor's calls, 16 saves of one announcement at once, two airport corrections at once, and
  taking a traveler while being disabled.
- A lost reply with a restart, a killed server, and Calls while it's offline.
- Editing or moving a traveler while a colleague corrects, moves or merges what the form is about.
- Odd names, flight numbers and zones, the years 1 and 9999, extreme spare minutes, dates typed key by
  key, and 1,200 random steps on four screens.
- 850 travelers on one flight with 3,000 comparisons, where no screen or save took over two seconds.

In the cases below it's 03:00 on Monday 1 March at ORD, and flights were due at 22:00 the night before.

### Bugs
**1. A small airport's wrong time zone is still suggested after it has been corrected.**
- Input: log UA 2 from ASE, due at 23:50, and UA 3 from ASE, due at 22:00, both with America/Chicago
  by mistake. Record UA 2's departure. Correct UA 3's zone to America/Denver. Then press "Log a delay",
  and type ASE in From.
- Right answer: America/Denver. NOTES.md says that the form "suggests the one that the desk last gave
  it", and that was the last.
- What it did: it filled in America/Chicago, with no warning. An agent who leaves that logs the next
  flight an hour out, so its countdown is wrong and its travelers are Stranded an hour early. With the
  two zones the other way round, they'd seem to have an hour that they don't.

**2. A refused correction sends the desk to a merge that's impossible.**
- Input: Ann logs UA 482 from ORD by mistake, and Bo logs the same night's UA 482 from MDW. Correct
  the first one's From to MDW. Then, as a supervisor, do what the refusal says.
- Right answer: advice that works. The correction is rightly refused, and NOTES.md rules out a merge
  across two airports, so the refusal mustn't promise one unless that rule changes.
- What it did: it said "That flight already has a delay. A supervisor can merge the two." The merge
  dialog on one then says "No other delay from ORD is within twelve hours of this one", the other's
  says the same of MDW, Duplicates lists nothing, and the server refuses the pair. So the flight keeps
  two delays, which both count once they end, unless one is deleted with its steps. Correcting it to a
  made-up number at MDW does let it be merged, but nothing says so.
- Correcting a flight's date to a night that has its delay gives the same advice, and the same dead end.

### For the owner to decide
Each of these follows the ticket, NOTES.md or README.md, or isn't covered by them, and could hurt.
- **Should a correction ask about dates that the wrong airport's clock suggested?** Log ORD → NRT with
  its ends swapped, typing only the times: due at 22:00, promised for 03:30, and Pat's deadline 03:45.
  All three are put a day late, and correcting the route keeps those dates. Correcting the schedule's
  date then moves neither of the others, and the form doesn't say so. At 04:00 the flight is "Due in
  23 h 30", and Pat is under Watching with "15 min to spare", though the deadline has gone. With LHR
  at 03:50, only the deadline is a day out, and Pat has "23 h 55 to spare".
- **Should a merge ask before it ends a live delay with a far earlier departure?** UA 482 is promised
  for 04:30, and Kim must leave by 03:45. Merge in UA 428, which left at 22:40. The preview draws that
  departure, but asks nothing about it. Kim leaves Calls as if in time, and later flights are compared
  with one that left 5 h 50 before its promise. That can't be undone.
- **Should "Log a delay" say when it's joining a flight with another destination or schedule?** UA 881
  to ATL at 23:00 is added to UA 881 to SFO at 22:00, and the notice is just "The new time is logged".
  So a mistyped number gives another flight a new latest promise. It's the same for the real flight
  whose number is stuck in a merged delay, as under README.md's Limits.
- **Should the page go by the server's clock?** On a device that's an hour slow, a flight that's due in
  30 min reads "Due in 1 h 30", with no warning. Calls and its Stranded group go by the same clock.
- **Should a suggested reason hold still once the agent has begun?** Bo types 04:30 as a new time, with
  Crew already showing as the reason. Ann logs 03:30 for Maintenance, and Bo's field changes to that.
  If he doesn't notice, his step is saved and compared under Maintenance. One that he picked does stay.
- **Should a step's form stay when a colleague changes that step's time?** It closes without a word,
  and what was typed goes. If the step is later put back to that time, the form opens again by itself.

## 2027-01-09, at 7fc6459
Two more bugs were found, and neither loses saved data. The program wasn't changed, so the review above
still stands.

**What was tried.** This looked where that one didn't, in scenes and on the built server through HTTP
and Chromium. Apart from what's listed further down, these went as they should:
- Accounts: inviting or withdrawing someone of a higher rank, a disabled or withdrawn invitee's link,
  two admins demoting each other at once, a restart with the first admin disabled, and signing in again
  on an open Calls.
- Opening a log that the first release (520106e) saved, and starting with each data file cut short.
- Merging or retiring a reason while a form has it chosen, and logging a step while a merge is previewed.
- Nine windows at once, double clicks on Take, going back from one delay to another with a form half
  typed, and odd addresses for Past, Patterns and Calls.
- Six agents on Calls with 3,000 past flights and 50 live ones for one reason, where Take showed in half
  a second. With 7,000 and 100, it took 6 to 8 seconds and the board took 4, though saves stayed instant.

### Bugs
**1. Calls can hide most of a group, with no pages to reach them by.**
- Input: cancel a flight that has 101 travelers. On Calls, set "Rows per page" under Stranded to 25.
  Then have a colleague settle one of them.
- Right answer: the other 100 are all shown, or can be paged to. NOTES.md says that "every traveler is on
  Calls exactly once, unless they're settled or their flight left by their deadline".
- What it did: the heading says 100, but 25 rows are drawn, and the page buttons and "Rows per page" have
  gone. An agent who was on the third page is left with just the 51st to the 75th, so the 50 nearest
  deadlines are among those hidden. Reloading brings them back, but nothing says so.

**2. In the hour that the clocks repeat, a logged promise's time isn't taken for its step.**
- Input: it's 01:05 CST at ORD on 7 November 2027, just after the clocks went back. UA 482 was due at
  22:00 and promised for 23:30. Ann logs 01:20, with "After the clocks go back" ticked. Bo hears the same
  announcement, types 01:20 as the new time, and leaves the rest as the form suggests.
- Right answer: he's added to her step. NOTES.md says that "a promise with a logged step's time is taken
  for that step", and SPEC.md that two agents logging one announcement create one step.
- What it did: it left that box empty, and refused 01:20 with "The latest promise is already 01:20⁺¹".
  Ticking the box would join her step, but the form also offers "It's an earlier announcement that we
  missed". With that, the staircase has two steps that read 01:20⁺¹, and the flight is compared as a 3rd
  postponement. If Bo saves first and Ann second, the same two steps are made, with neither refused.

### For the owner to decide
- **Should a time in the repeated hour need an answer?** It's the first unless the box is ticked, even
  when everything else is in the second. On that night, with 01:20 CST promised, Kim must leave by 01:30
  CST. At 01:57 CST, Bo records the departure as 01:55. It's saved an hour early, and the only hint is
  "−25 min from the latest promise". Her row then reads "Must leave by 01:30⁺¹" and "Left in time" for a
  flight that "Departed at 01:55⁺¹", and she's off Calls.
- **Should "EST" be accepted as a time zone?** It isn't in the list, but can be typed, and it has no
  summer time. At 03:00 on 1 July at RDU, log a promise of 02:30 with it, and a deadline of 02:45. The
  flight is "Due in 30 min", and the traveler is under Watching with "15 min to spare". With
  America/New_York it's overdue, and they're Stranded. Pressing Enter after "EST" picks America/Creston,
  which is on Mountain time.
- **Should someone whose flight left too late be allowed onto Calls?** NOTES.md says that nobody is added
  to a flight that has left. Bo is adding Kim, who had to leave by 02:30, when Ann records the departure
  at 02:58. His form closes, with a notice that his text may not have been saved, and he can't add her
  unless Ann or a supervisor reopens the delay. Saved a moment sooner, she'd have been Stranded.
- **Should a long staircase open at its latest promise?** It opens scrolled to the schedule, so the
  highest step in view is an old promise. The latest is out of sight from the 10th postponement on a
  desktop, and cut off from the 5th on a phone.
- **Should Past find a number however it's spelled?** The forms take "AA 007" and "aa-7" for AA 7, but
  searching Past for either gives "No results".
