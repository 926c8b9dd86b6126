# Reviews

## 9 January 2027, at 8edf6f6
Four bugs, all seen on the built server in Chromium. None promised too much water, started a test late or showed an operator what isn't theirs.

### Bugs, worst first
1. **"Desk" in the menu does nothing.**
   - Input: sign in as a chemist or an operator, open any other screen, such as Requests, and click Desk.
   - Right: the desk opens. It's the first item in the menu, and where all the work is listed.
   - Seen: the screen stays, with no message, on every screen and at a phone's width too. The browser logs an uncaught error. In a scene, `signed_in("admin").open_tab("/requests").click("Desk")` panics with "this link has data that doesn't fit in its address". The "Enough Left" logo does open the desk.
2. **A mistyped day is saved as a request for another day's water.**
   - Input: on Ask, choose a point and a test, and type 30 November 2026 in "Or another day". Then retype its day as 31, which November doesn't have, and press "Send to the laboratory".
   - Right: nothing is sent until the field has a real day. Nobody chose any other, and a request's day can never be changed.
   - Seen: the request is saved for **3 November**, and its screen opens with the notice "Or another day: Please enter a valid value", as if it had been refused. Before the press, the field was outlined in red and the gray line beside the button said 3 Nov.
3. **Several bottles can have a label that reads the same.**
   - Input: log a bottle as `RO 17`. Log three more with that label as it may be pasted from a document: with a no-break space (U+00A0), with a tab, and with a zero-width space (U+200B) at its end.
   - Right: "Another bottle has that label." NOTES.md says that no two bottles have the same one, and a chemist fetches a bottle by reading it. Another case or an extra ordinary space is refused.
   - Seen: all four are logged, and a waiting request has four buttons that each read "Accept with RO 17". A second sampling point "RO permeate" is also added if its space is a no-break one.
4. **A bottle's form gets stuck if the bottle is discarded while it's open.**
   - Input: Mei presses Correct on a bottle from 08:00, and changes where it's stored. Lim discards it, and her form now has only the time. She sets that to 07:00, and presses Save twice.
   - Right: it's saved by the second press. NOTES.md allows a discarded bottle an earlier time, and the form shows no other change.
   - Seen: both presses get "Only its time can be corrected, to an earlier one on the same day", which is just what she's asking for.

### For the owner to decide
Each of these was seen, and is either a gap that README.md or NOTES.md names or something that they allow.
- **Should there be a way to withdraw a result from the wrong water?** Once a bottle is used, its point, day and kind can't be corrected, and a reported request can't be canceled. A result of 9.9 with the comment "Do not use: wrong bottle" is then listed in "Results to compare" as a plain 9.9 mg/L. All that a chemist can do is write words in place of the number.
- **Should the history keep a result's earlier comment?** It's gone for good once it's replaced. If the value changes too, the history doesn't even say that the comment did. When two chemists enter one result, the second is stopped once, with no word of what changed, and their next press replaces the first's value and comment.
- **Should a bottle that has been promised keep its label?** One chemist can get round a missed limit: return the request to waiting, relabel C1 as "C1 old", discard it, and log the water again as C1 with a later time. The result has no warning, and the request's history reads as though one bottle C1 was accepted twice.
- **Should a test's unit be changeable while it's running?** A running "Nitrate as NO3" in mg/L was changed to "Nitrate as N" in mg N/L. Its result reads "Nitrate as NO3", 1.0 mg N/L, with the old name and the new unit, and that unit can't be corrected.
- **Should a missed request give up its water by itself?** Until a chemist acts, another request that the same bottle would suit says "Not enough water is free", and can run out of time meanwhile.
- **Does it matter that an operator can tell when the laboratory saves something?** While their waiting request's screen counts down, it's sent an update every two seconds, and also at the moment that a bench note is saved. That takes the browser's network tools to see, and gives neither the note nor what it's about.
- **Should "log it" on a request begin with that request's day?** It begins with today, so a chemist who fills in only the blanks logs three-day-old water as today's.

### What else was tried, with nothing found
- Two people at once: 20 acceptances racing for 550 mL, two managers demoting each other, and a change behind each open dialog for accepting, starting, reporting, measuring and editing a test.
- Strangers: a visitor and another operator on requests, bottles and notes, a demoted chemist's open screen, an operator after a chemist on one browser, and disabled or withdrawn invitations.
- Edges: days from year 0 to 9999, 365 and 366 days back, volumes such as "1,000" and "1.5", blank-looking text, huge ids and page numbers, and the longest labels and results at a phone's width.
- Restarts: a kill while busy, a 45-second outage with a note half typed, and both earlier releases' data.
- Size: with 13,800 results on one test and point, the list, the operator's desk and a request each took about 50 ms or less. The laboratory's desk took 0.2 s with 200 requests waiting for one day's 24 bottles, and 1.8 s with 500 for 48.

## 9 January 2027, a second review, at 7ee4659
Two more bugs. The code hasn't changed since the review above, so its four are still open. This one looked where that didn't: putting the app online, accounts, slow connections, the bottle log, and what an acceptance does to other requests.

### Bugs, worst first
1. **The app can't be released, so README.md's way to put it online or back it up fails at its first step.**
   - Input: in a clean clone, run `stet release --verify --target x86_64-linux-gnu`, as "Putting it online" says.
   - Right: out/ has a release, and `stet deploy docker` then adds the Dockerfile and out/backup.
   - Seen: after six minutes, "FAILED: 5 errors. Nothing was built." Each is an unproved guard in src/contents.stet, at lines 37, 60 and 67. Plain `stet release` fails in the same way. `stet deploy docker` and `stet deploy backup` both refuse, so there's no out/backup, which is the only backup that README.md allows. The gate has passed on this code, and `stet build` only gives a note.
2. **The bottle log's checkboxes don't tell a screen reader which bottle they select.**
   - Input: open Bottles, and read the name of a row's checkbox in Chromium's accessibility tree.
   - Right: it has the bottle's label, as in "Select B30". These boxes choose what to discard, and the question that follows only gives a count.
   - Seen: it has the bottle's id, which no screen shows, as in "Select 06649f8ddeaf983b1a5f082ce600d9fa".

### For the owner to decide
Each of these was seen, and NOTES.md either allows it or doesn't say.
- **Should a chemist be warned when accepting takes away nearly all of another request's time?** At 17:30 there were two 200 mL bottles, from 09:35 and 16:00, and Nitrate (200 mL, 48 hours) and E. coli (100 mL, 8 hours) were waiting. The fresh bottle was suggested for Nitrate, with no warning, though the older one would have done. Accepting it cut E. coli's time from six and a half hours to under five minutes.
- **Should a missed request count in the warnings?** E. coli was missed on bottle A, and bottle B could still have answered it. Its screen didn't mention B, and neither Discard on B nor B's offer to Nitrate mentioned it. Once Nitrate had B, E. coli was returned to waiting and read "Not enough water is free".
- **Should disabling a manager end the invitations that they sent?** Max invited a second address as a manager, and was then disabled. The link still worked, and that account enabled Max again. People doesn't say who invited anyone, or who changed a role.
- **May a chemist replace a test to get a longer limit?** With no manager, Mei renamed Nitrate (48 hours) to "Nitrate old", retired it, and added a new Nitrate with 720 hours. Raj's next Nitrate was run on a 77-hour sample, with no warning. The tests' histories do record it.
- **Should "Results to compare" give the name that a result was asked under, if that differs?** After "Nitrate as NO3" was renamed "Nitrate as N", a new request listed the old 4.4 mg/L as if it were on the same scale, where it would be 1.0.
- **Should a person's name be correctable?** Once someone has accepted their invitation, it never changes. A second ADMIN_EMAIL adds another "Lab manager", and the history names people by nothing else.
- **Should an operator's own cancellations count among their six latest answers?** Six of them pushed every result off Raj's desk.
- **Should Ask hide the deadlines while another day's are loading?** On a slow connection, choosing Friday went on showing Saturday's "2 h 41 min left" for E. coli, though Friday's water was too old. The only sign was a thin bar at the top. The request itself is saved for the chosen day.
- **Should ticks in the bottle log last through a search or a change of page?** Ticking B21 and then searching for B22 and ticking that offers "Discard 1 bottle".

### What else was tried, with nothing found
- Warnings: 6,018 offers on 500 random days, against a separate search of every way to share the bottles. None was wrong or missing, and two "may not be enough" warnings were needless, as NOTES.md allows.
- Forms: two people changing one test's kinds and limits or one result, a point, test or kind retired behind an open form, and a new request behind an open Discard. Also Back and reload with a form half filled, and a double tap that lands on "Accept anyway".
- Connections: three seconds of delay, a start pressed while offline, ten tabs, plain HTTP under a local name, and a device in another time zone.
- Accounts: inviting an address twice or in another case, a chemist taking over a manager's invitation, a changed password, Back after signing out, and an operator signing in over a chemist's ended session.
- Data: a file cut short, a flipped bit and a second server on one folder are each refused. Restoring a backup couldn't be tried, because of bug 1.
- Size: with 50,000 bottles and 200 tests, the log's searches took half a second or less, and a restart 1.4 s.
