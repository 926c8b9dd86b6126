# Enough Left in the Bottle

This is a water laboratory's desk for follow-up tests. An operator asks for a test on the water from one sampling point and day. The app finds a kept bottle of the right kind that's still fresh enough and full enough, shows the latest time that the test can start, and warns the chemist if accepting would leave too little for another request. Chemists accept or decline, run the test and report, with bench notes that no operator sees.

## From an empty laboratory to a result
You need Stet, and Node 22.15 or later. Start the server from this folder. It saves in data/, so the laboratory is empty if that isn't there yet.

    ADMIN_EMAIL=you@example.com ADMIN_PASSWORD=a-long-password stet run

Open http://127.0.0.1:8080, and sign in with that address and password. You're the lab manager, who can do all that a chemist can.

1. Open **Points**, and press **Add a sampling point**. Name it `RO permeate`, and press **Save**.
2. Open **Tests**, and press **Add a test**. Name it `Nitrate`, with a volume of `200`, the unit `mg/L`, and `48` in **General (hours)**. Press **Save**. General is the kind of bottle that every laboratory starts with.
3. Open **Bottles**, and press **Log a bottle**. Label it `A1`, choose RO permeate, and leave the day, which is today in Singapore. Enter the time `00:00` (12:00 AM), which is never in the future, and a volume of `500`. Press **Save**.
4. Open **People**, and press **Invite someone**. Enter `Raj` and `raj@example.com`, leave the role as operator, and press **Send invitation**. With no mail settings, the server prints his link in your terminal.
5. Open that link in a private window, so that you stay signed in too. Enter `another-password`, and press **Set password** and then **Sign in with it**. Sign in as `raj@example.com`.
6. As Raj, open **Ask**. Choose RO permeate, the day that says "1 bottle", and Nitrate. Press **Send to the laboratory**, and then open **Desk**.
7. In your own window, open **Desk**, and then the Nitrate request. Press **Accept with A1**, **Start the test** and **Start it**.
8. Press **Enter the result**, type `2.1`, and press **Send the result**.

Raj's desk now shows **2.1 mg/L** under "Latest answers", and **Bottles** shows that A1 has 300 mL free.

NOTES.md has the app's rules, and AGENTS.md says how to change it. In the code, start with src/records.stet, src/rules/ and src/workflow.stet. src/matching.stet chooses bottles, and the page is in site/src/.

## What's proved, and what's only tested
`stet prove` proves things of the server, and not of the page. It takes Stet's libraries on trust, including the store, which makes one change at a time, and the sign-in, which says who is calling. A proof says nothing of a call that panics, which saves nothing.

What's proved of **every change** below also covers code that's added later. The rest is proved of today's screens and actions.

### The three rules in SPEC.md
1. **No more is promised from a bottle than is left in it.** That's proved of the arithmetic in src/contents.stet, and is checked whenever a bottle is built or read. It's proved of every change that what a bottle has promised and used is just what its requests add up to. For two chemists who accept at once, this rests on the store, and is tested.
2. **A test can't be started on a sample past its age limit.** It's proved of every change that no test is accepted or started from a kind of bottle that it doesn't take, or past its limit for that kind. That goes by the collection time and the limit that are saved then.
3. **Canceling returns the volume only if the test hadn't begun.** It's proved that canceling, declining or reopening an accepted request frees just what it was promised, and that at any other stage they change no bottle. It's proved of every change that used water stays used.

### Bottles
It's proved of every change that no bottle is given a time later than the server's clock, and that a discarded bottle is empty. A bottle keeps its point and day while any of it is promised, and for good once any is used. One that has ever been promised keeps its kind and is never given a later time, though a promise that was taken back under the first release doesn't count.

It's also proved that a new bottle's kind, point, time and volume are saved as they're sent, and that it counts as from the Singapore day that it's logged under. A measurement is saved as it's sent, and measuring and discarding are refused if what's left has changed since it was seen. A correction never brings back water that was spilled or discarded. One that only moves the time earlier on the same day isn't refused unless its form is out of date, and that's all that a correction can change in a discarded bottle.

It's only tested that a correction or a discard is saved as it's sent, and that a fair measurement, discard or change of kind goes through. The volumes and labels that a screen is sent are only tested too.

### Choosing a bottle
It's proved that a waiting request is offered every kept bottle of its point and day, each with its latest start time, or with none if it's the wrong kind. A bottle is called suitable just when it's of the right kind, fresh enough and full enough, and if any is, the list begins with one. An accepted request gets the bottle and the volume that the chemist agreed to. The warning that they agreed to lists just those waiting requests that had a suitable bottle and now have none.

It's only tested that a fair acceptance goes through, and which of the suitable bottles is suggested. The matcher by itself is proved to leave the fewest requests short, and to put the wrong kinds last. The warning that the others may not fit together is only tested, against a search of every way to share a few bottles. So is what Ask, a waiting request and the desks say of a test's chances and its deadline.

### A request's steps
It's proved of every change that a request moves in order, so a result needs a started test. Its question, test, point and day never change. It's only promised water from its own point and day, and just its test's volume, which stays while it's promised. The test starts with that volume, and then keeps it, along with its start time, its limit and the name that its bottle's kind had.

It's also proved that starting, reporting, reopening, declining and canceling are refused if the request has changed since it was seen. Otherwise each goes through just when the request's stage allows it. Starting also needs a fresh sample of the right kind, and canceling needs the person who asked, or a chemist with a reason. Starting takes just the test's volume from its bottle, and reporting changes no bottle. A request and a result are saved as they're sent, and the result is in the unit that its screen was sent. The compiler checks that each step is only taken by the one action that's meant to take it.

What may be asked for, such as a retired test or a repeated request, is only tested.

### What a request is shown with
It's proved that a new request takes the names that its test and point have then, and that no change alters those. Its own screen, the list of requests, both desks and a bottle's screen are sent those names. They're told that a test started late just when its sample, by the corrected time, was past the limit that it began with.

It's also proved that a request's screen is sent its bottle's time, kind and limit, which for a test that has begun are the kind's name and the limit that it began with. An accepted request's screen is sent its latest start time, and is told that this has passed just when it's too late to start. "Results to compare" has the other reported requests that the reader may open for the same test and point, from that day or before: the three that were collected last, or all if there are fewer. Each has the time, kind, result, unit and warning that its own screen is sent.

Searching and sorting are only tested, and so are the names in the history and in warnings. So are the time left, the "Missed" badge, the times in the lists, a sample's age, and which of two results goes first on a tie.

### Tests, kinds and names
It's proved of every change that once a test has had a request, only a manager adds a kind to it or lengthens a limit. No kind is removed from a test that has an accepted request on such a bottle, and a retired kind is never given to a bottle or added to a test. No bottle, point, test or kind is given a new or changed label or name that's the same as another of its sort. It's also proved that a new test's kinds and limits are saved as they're sent.

Working out whether two names are the same is only tested, on every character of Unicode and on drawn spellings. It ignores case, the sort and amount of white space, and characters that show nothing. It's only tested that a test's volume and an edit to a test are saved as they're sent, that a fair edit goes through, and that its kinds and limits are listed rightly.

### Privacy and history
It's proved of every change that an operator can only add and cancel their own requests, and changes nothing in a bottle but by freeing what was promised. Each change to a request, a bottle, a test, a point or a kind adds a line to its history, with the right author and time. A bottle's new time also adds one to each request that holds or has used its water. History and bench notes are only added to.

It's also proved that an operator can open only their own requests, and that their desk, their list and their results to compare have no others. Adding a bench note changes no other record, and nothing that an operator's screens are sent, though an open screen may be refreshed at that moment. The compiler checks that only the laboratory's query for bench notes can fetch one.

It's only tested that nothing of another's gets into those replies in some other way, and that no export tells an operator anything of a bench note, of another's waiting request or result, or of the history of a test, a point or a kind. They can see that there's less water free. What a line of history says is only tested, and so is all that's to do with accounts.

### Saved data
The rules for every change are also checked as each one is made, apart from the one on a request's names. That a test takes at least one kind, with one limit for each, is checked as part of its type.

The proofs don't cover rows that another release saved. So a new release won't start on rows that break the rules for a bottle's figures, discarded bottles or an accepted request's volume, and it doesn't test old rows against the others. It's proved that a test from before there were kinds is converted to take just General, with the limit that it had. It's only tested that both earlier releases' data opens and comes under today's rules, and that twins in older data go on working.

### The page, and things that go wrong
All that the page shows and sends is only tested, including its warnings, its menu and the day that a form sends. The compiler does check that it never reads the device's clock. The wording of refusals is only tested too, and so are people who act at once, forms that are out of date, huge searches, lost replies and crashes.

`stet test` runs the real page and server together, on a simulated browser, network, disk and clock. It plays the example above, and compares the server with a plain model on generated steps. `--scripts` also makes a release, and mistypes Ask's day in Chromium if there is one. The scripts in slow/ are run by hand, and slow/mistyped_days.sh tries a half-typed day in every form.

## Known limits
- A bottle's Correct form can stick if the bottle is discarded while the form is open. The checkboxes in the bottle log are named by ids, so a screen reader doesn't say which bottle each selects.
- A disabled manager's unused invitations still work.
- No warning says that an acceptance shortens another request's time, or that it takes water which a missed request could use.
- A result can't be withdrawn, and a test's unit can be changed while that test is running.
- A chemist can get round an age limit by logging the water again as a new bottle, or by replacing the test with a new one.
- Characters that only look alike, such as O and 0, stay different, so "RO 17" and "R0 17" can both be logged. A character that some font merely leaves blank still counts too, since only Unicode's default ignorable characters, control characters and U+FFF9 to U+FFFC are dropped. Twins in older data stay until someone renames one.

## Stet's parts
The page uses the look, data_table, dialog, tabs, toasts, avatar and icons. It leaves out combobox, since a plant's few points, kinds and tests are better seen all at once, and each of a test's kinds needs a field for its limit, and relative_time, since the time left has to come from the server's clock and not the device's. "Results to compare" is the look's plain list and not a data_table, since it's three lines in a fixed order.

## Putting it online
Stet's pages are experimental. Some copies of Stet also leave out programs that these steps use, and then say which. Without stet-theorem, the release is made but isn't verified. Without stet-service-files and stet-backup, there's no Dockerfile and no out/backup, though out/main runs as it is.

For a hosting service, run `stet release --verify --target x86_64-linux-gnu` and then `stet deploy docker`, which adds a Dockerfile and out/backup. Ship everything in out/, and give it these settings. `stet doc DEPLOY BACKUPS` has the rest.
- HOST=0.0.0.0 serves other machines, and PORT is 8080 by default. HOSTS lists the names that people call it by, separated by commas, such as notes.example.com or a router's nas.lan or nas.fritz.box. The server refuses any other, apart from an address or a local name such as localhost.
- STET_BEHIND_PROXY=https says that a proxy in front of it handles TLS. With no proxy, as on a local network, set it to `none`. Passwords and cookies then travel unencrypted.
- DATA is the folder that it saves in, which has to be on a disk that lasts. After the first start, set DATA_THERE=1, so that it won't start empty if that disk is missing.
- An earlier release refuses a data folder that this one has used, so take a backup before you upgrade.
- ADMIN_EMAIL and ADMIN_PASSWORD add the lab manager. Use an address that's yours, since its mail can reset the password. Managers give out roles, and can demote or disable each other. If none can sign in, a new address adds another.
- SMTP is the mail relay's HOST:PORT, and SMTP_LOGIN is user:password@HOST if it needs a login. MAIL_FROM is the sender's address, and SITE_URL is where a mail's links lead.

### Backing up and restoring
Back up DATA with `out/backup --from FOLDER --to NEW_FOLDER`, and never with cp while the server is running. A copy of a stopped server's folder is a backup too, and needs no out/backup: stop the server, run `cp -a FOLDER NEW_FOLDER`, and start it again.

To restore a backup:
1. Stop the server, and leave its data folder as it is.
2. Run the command that made the backup, with the backup as FOLDER, and a NEW_FOLDER that doesn't exist yet. The backup then stays as it was.
3. Start the server with NEW_FOLDER as DATA, and with DATA_THERE=1.
4. All that was saved after the backup is lost, so repeat any later change to a password, a role or who is disabled. A copy by cp also brings back the sessions that were open then.

slow/online.py follows these steps in a clean clone. It has passed for the release and for cp. `stet deploy docker` and out/backup **haven't been tried**, since this project's copy of Stet lacks their programs and their guide. So run that script before you rely on them.
