# Reviews

## 9 January 2027, at 8edf6f6
Four bugs, all seen on the built server in Chromium. None promised too much water, started a test late or showed an operator what isn't theirs.

### Bugs, worst first
1. **"Desk" in the menu does nothing.**
   - Input: sign in as a chemist or an operator, open any other screen, such as Requests, and click Desk.
   - Right: the desk opens. It's the first item in the menu, and where all the work is listed.
   - Seen: the screen stays, with no message, on every screen and at a phone's width too. The browser logs an uncaught error. In a scene, `signed_in("admin").open_tab("/requests").click("Desk")` panics with "this link has data that doesn't fit in its address". The "Enough Left" logo does open the desk.
2. **A mistyped day is saved as a request for another day's water.**
   - Input: on Ask, choose a point and a test, and type 30 November 2026 in "Or another day". Then retype its day as 31, which November doesn't have, and press "Send to the laboratory".
   - Right: nothing is sent until the field has a real day. Nobody chose any other, and a request's day can never be changed.
   - Seen: the request is saved for **3 November**, and its screen opens with the notice "Or another day: Please enter a valid value", as if it had been refused. Before the press, the field was outlined in red and the gray line beside the button said 3 Nov.
3. **Several bottles can have a label that reads the same.**
   - Input: log a bottle as `RO 17`. Log three more with that label as it may be pasted from a document: with a no-break space (U+00A0), with a tab, and with a zero-width space (U+200B) at its end.
   - Right: "Another bottle has that label." NOTES.md says that no two bottles have the same one, and a chemist fetches a bottle by reading it. Another case or an extra ordinary space is refused.
   - Seen: all four are logged, and a waiting request has four buttons that each read "Accept with RO 17". A second sampling point "RO permeate" is also added if its space is a no-break one.
4. **A bottle's form gets stuck if the bottle is discarded while it's open.**
   - Input: Mei presses Correct on a bottle from 08:00, and changes where it's stored. Lim discards it, and her form now has only the time. She sets that to 07:00, and presses Save twice.
   - Right: it's saved by the second press. NOTES.md allows a discarded bottle an earlier time, and the form shows no other change.
   - Seen: both presses get "Only its time can be corrected, to an earlier one on the same day", which is just what she's asking for.

### For the owner to decide
Each of these was seen, and is either a gap that README.md or NOTES.md names or something that they allow.
- **Should there be a way to withdraw a result from the wrong water?** Once a bottle is used, its point, day and kind can't be corrected, and a reported request can't be canceled. A result of 9.9 with the comment "Do not use: wrong bottle" is then listed in "Results to compare" as a plain 9.9 mg/L. All that a chemist can do is write words in place of the number.
- **Should the history keep a result's earlier comment?** It's gone for good once it's replaced. If the value changes too, the history doesn't even say that the comment did. When two chemists enter one result, the second is stopped once, with no word of what changed, and their next press replaces the first's value and comment.
- **Should a bottle that has been promised keep its label?** One chemist can get round a missed limit: return the request to waiting, relabel C1 as "C1 old", discard it, and log the water again as C1 with a later time. The result has no warning, and the request's history reads as though one bottle C1 was accepted twice.
- **Should a test's unit be changeable while it's running?** A running "Nitrate as NO3" in mg/L was changed to "Nitrate as N" in mg N/L. Its result reads "Nitrate as NO3", 1.0 mg N/L, with the old name and the new unit, and that unit can't be corrected.
- **Should a missed request give up its water by itself?** Until a chemist acts, another request that the same bottle would suit says "Not enough water is free", and can run out of time meanwhile.
- **Does it matter that an operator can tell when the laboratory saves something?** While their waiting request's screen counts down, it's sent an update every two seconds, and also at the moment that a bench note is saved. That takes the browser's network tools to see, and gives neither the note nor what it's about.
- **Should "log it" on a request begin with that request's day?** It begins with today, so a chemist who fills in only the blanks logs three-day-old water as today's.

### What else was tried, with nothing found
- Two people at once: 20 acceptances racing for 550 mL, two managers demoting each other, and a change behind each open dialog for accepting, starting, reporting, measuring and editing a test.
- Strangers: a visitor and another operator on requests, bottles and notes, a demoted chemist's open screen, an operator after a chemist on one browser, and disabled or withdrawn invitations.
- Edges: days from year 0 to 9999, 365 and 366 days back, volumes such as "1,000" and "1.5", blank-looking text, huge ids and page numbers, and the longest labels and results at a phone's width.
- Restarts: a kill while busy, a 45-second outage with a note half typed, and both earlier releases' data.
- Size: with 13,800 results on one test and point, the list, the operator's desk and a request each took about 50 ms or less. The laboratory's desk took 0.2 s with 200 requests waiting for one day's 24 bottles, and 1.8 s with 500 for 48.
