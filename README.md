# Enough Left in the Bottle

A water laboratory's desk for follow-up tests. An operator asks for a test on the water from one sampling point and day. The app finds a kept bottle of the right kind that's still fresh enough and full enough, shows the latest time that the test can start, and warns the chemist if accepting would leave too little for another request. Chemists accept or decline, run the test and report, with bench notes that no operator sees. Each request shows the last three results for its test and point, and an operator is only shown their own.

    ADMIN_EMAIL=you@example.com ADMIN_PASSWORD=a-long-password stet run

Open http://127.0.0.1:8080 and sign in with those as the lab manager. The desk lists what to set up. There's one kind of bottle at first, General, and Kinds adds others. Everyone else is invited from People, and with no mail settings their links are printed. Managers give out roles, and can demote or disable each other. It needs Node 22.15 or later.

Labels, and the names of points, tests and kinds, can't be repeated. Case, the sort and amount of white space, and characters that show nothing make no difference. **Characters that only look alike, such as O and 0, stay different,** so "RO 17" and "R0 17" can both be logged. Twins in older data stay until someone renames one.

NOTES.md has the rules and the open questions. In the code, start with src/records.stet, src/rules.stet and src/workflow.stet. src/matching.stet chooses bottles, and the page is in site/src/.

## What's proved
`stet prove` takes Stet's libraries on trust, including the store, which makes one change at a time, and the sign-in, which says who is calling. A proof says nothing of a call that panics, which saves nothing.

These rules are proved of the server, and not of the page. So it's only tested that the page draws what it's sent, warnings included, and that it sends back what a person typed or saw.

**For every change to the data,** even by code that's added later (src/state.stet):
- What a bottle has promised and used is just what its requests add up to, and a discarded bottle is empty.
- No test is accepted or started from a kind of bottle that it doesn't take, or past its limit for that kind, going by the collection time and the limit that are saved then. No bottle is given a collection time that's later than the server's clock.
- A bottle that has ever been promised keeps its kind, and is never given a later time. That doesn't stop a chemist from logging the same water as a new bottle. A promise that was taken back under the first release doesn't count.
- Once a test has had a request, only a manager adds a kind to it or lengthens a limit. No kind is removed from a test that has an accepted request on such a bottle, and a retired kind is never given to a bottle or added to a test.
- A test that has begun keeps its start time, its volume, the limit that it began with and the name that its bottle's kind had then.
- A request is only promised water from a bottle of its point and day. It's promised just its test's volume, that volume stays while it's promised, and the test starts with it.
- A request moves in order, so a result needs a started test, and used water stays used. A bottle keeps its point and day while any of it is promised, and for good once any is used.
- An operator can only add and cancel their own requests, and changes nothing in a bottle but by freeing what was promised. A request's question, test, point and day never change, and nor do the names that it goes by.
- No bottle, sampling point, test or kind is given a new or changed label or name that's the same as another of its sort. Working out whether two are the same (src/names.stet) is only tested.
- Each change to a request, a bottle, a test, a sampling point or a kind adds a line to its history, with the right author and time. A bottle's new time also adds one to each request that holds or has used its water. History and bench notes are only added to. What a line says is only tested.

**For today's screens and actions:**
- A waiting request is offered every kept bottle of its point and day, each with its latest start time by the limit for its kind. One that the test doesn't take is called the wrong kind, and has no such time. A bottle is called suitable just when it's of the right kind, fresh enough and full enough. If any is suitable, the list begins with one.
- An accepted request's screen is sent its latest start time, and is told that it has passed just when the test is too late to start. The time left, the "Missed" badge and the times in the lists are only tested.
- The screen of a request that holds or has used water is sent its bottle's collection time, kind and limit. Once the test has begun, the kind's name and the limit are those that it began with. The kinds and limits that are listed for a test are only tested.
- A new request takes the names that its test and point have then. Its own screen, the list of requests, both desks and a bottle's screen are sent those names. Searching and sorting by name are only tested, and so are the names in the history and in the warning about other requests.
- Those same screens are told that a test started late just when its sample, by the corrected time, was past the limit that it began with. The sample's age that's shown is only tested.
- "Results to compare" has the other reported requests for the same test and point, from that day or before: the three that were collected last, or all if there are fewer. An operator is sent only their own. Each has the time, kind, result, unit and warning that its own screen is sent. That a tie goes to the one asked for later is only tested.
- When a request is accepted, it gets the bottle and the volume that the chemist agreed to. The warning that they agreed to lists just those waiting requests that had a suitable bottle and now have none. That a fair acceptance goes through is only tested.
- Starting, reporting, reopening, declining and canceling are refused if the request has changed since the version that the page sends back. Otherwise each goes through just when the request is at a stage that allows it. Starting also takes a fresh sample of the right kind, and canceling takes the person who asked, or a chemist with a reason.
- Measuring and discarding are refused in the same way if what's left in the bottle has changed.
- A correction that only moves a bottle's time earlier on the same day isn't refused, unless its form is out of date. That's all that a correction can change in a discarded bottle.
- Starting takes just the test's volume from its bottle, and reporting changes no bottle. Correcting a bottle never brings back water that was spilled or discarded.
- Canceling, declining or reopening an accepted request frees just what it was promised. At any other stage they change no bottle.
- These are saved just as the server is sent them: a new bottle's kind, point, time and volume, a new test's kinds and limits, a measurement, a request and a result. A result is saved in the unit that its screen was sent, and a bottle counts as from the Singapore day that it's logged under. It's only tested that a test's volume, an edit to a test, a bottle's correction and a discard are saved as they're sent.
- An operator can open only their own requests, and their desk and their list have no others. That nothing of another's gets into those replies in some other way is only tested.
- Adding a bench note changes no other saved record, and nothing that an operator's screens are sent (src/privacy.stet). That leaves out timing: an operator's open screen may be refreshed at the moment that a note is saved.

The compiler also checks that only the laboratory's query for bench notes can fetch one or look inside it, and that each step of a request in src/workflow.stet is only taken by the one action that's meant to take it. It checks that the page never reads the device's clock.

## What's checked as it runs
- No more is promised from a bottle than is left. That's part of a bottle's type, so it's checked whenever one is built or read. It's also proved of the arithmetic in src/contents.stet.
- A test takes at least one kind of bottle, and has one limit for each. That's part of its type.
- The rules for every change to the data are also checked at each one, apart from the one on a request's names. The proofs don't cover rows that another release saved, so a new release won't start on rows that break the rules for a bottle's figures, discarded bottles or an accepted request's volume. It doesn't test old rows against the others.

## What's only tested
`stet test` runs the real page and server together, on a simulated browser, network, disk and clock. `--scripts` also makes a release, and mistypes Ask's day in Chromium if there is one. The scripts in slow/ are run by hand.
- What the page shows and does, and the wording of refusals. These tests miss two bugs in REVIEWS.md that are still open: a bottle's form gets stuck if the bottle is discarded meanwhile, and the log's checkboxes are named by ids.
- That every link in the menu opens its screen, and that a form begins with the right day and point, and sends just the day that it shows. A half-typed day is only tried in Chromium (slow/mistyped_days.sh).
- Which labels and names are the same, on every character of Unicode and on drawn spellings, and that twins in older data open and work as before. What shows nothing is Unicode's default ignorable characters, control characters and U+FFF9 to U+FFFC, so one that some font merely leaves blank still counts.
- The volumes that a screen is sent, such as a bottle's free and promised water, and the label on an offered bottle.
- That a fair acceptance, measurement or discard isn't refused. The server is compared with a plain model on generated steps (src/workflow.tests).
- That an operator learns nothing of a bench note from any export, including one that's added later, at each stage of a request. Nor do they learn of another's waiting request or result. They can see that there's less water free.
- Chemists who accept or add twins at once, an acceptance that races a change to a bottle's kind or a test's, a start that races a cancellation or a correction, a decline that races a change in its results to compare, forms that are out of date, lost replies and crashes.
- That an operator can't read the history of a test, a point or a kind.
- That both earlier releases' data opens and comes under today's rules, on the folders in test/. It's only proved that an old test is converted to take just General, with the limit that it had.
- That a list refuses a huge search, filter or order.
- Which of the suitable bottles is suggested. It's only proved of the matcher by itself that no other would leave fewer requests short, and that the wrong kinds come last.
- What the Ask screen, a waiting request and the desks say of a test's chances, such as "No bottle of the right kind", and the deadline that they give. The function that works those out has claims, but passing them on is only tested.
- The warning that the other requests may not fit together, and which of them it considers. It's compared with a search of every way to share a few bottles.
- What may be asked for, logged or corrected, such as a retired test or a repeated request, that a fair change to a test or a bottle's kind isn't refused, and all that's to do with accounts.

## Stet's parts
The page uses the look, data_table, dialog, tabs, toasts, avatar and icons. It leaves out combobox, since a plant's few points, kinds and tests are better seen all at once, and each of a test's kinds needs a field for its limit, and relative_time, since the time left has to come from the server's clock and not the device's. "Results to compare" is the look's plain list and not a data_table, since it's three lines in a fixed order.

## Putting it online
Stet's pages are experimental. Some copies of Stet also leave out programs that these steps use, and then say which. Without stet-theorem, the release is made but isn't verified. Without stet-service-files and stet-backup, there's no Dockerfile and no out/backup, though out/main runs as it is.

For a hosting service, run `stet release --verify --target x86_64-linux-gnu` and then `stet deploy docker`, which adds a Dockerfile and out/backup. Ship everything in out/, and give it these settings. `stet doc DEPLOY BACKUPS` has the rest.
- HOST=0.0.0.0 serves other machines, and PORT is 8080 by default. HOSTS lists the names that people call it by, separated by commas, such as notes.example.com or a router's nas.lan or nas.fritz.box. The server refuses any other, apart from an address or a local name such as localhost.
- STET_BEHIND_PROXY=https says that a proxy in front of it handles TLS. With no proxy, as on a local network, set it to `none`. Passwords and cookies then travel unencrypted.
- DATA is the folder that it saves in, which has to be on a disk that lasts. After the first start, set DATA_THERE=1, so that it won't start empty if that disk is missing.
- An earlier release refuses a data folder that this one has used, so take a backup before you upgrade.
- ADMIN_EMAIL and ADMIN_PASSWORD add the lab manager. Use an address that's yours, since its mail can reset the password. If no manager can sign in, a new address adds another.
- SMTP is the mail relay's HOST:PORT, and SMTP_LOGIN is user:password@HOST if it needs a login. MAIL_FROM is the sender's address, and SITE_URL is where a mail's links lead.

### Backing up and restoring
Back up DATA with `out/backup --from FOLDER --to NEW_FOLDER`, and never with cp while the server is running. If there's no out/backup, stop the server, run `cp -a FOLDER NEW_FOLDER`, and start it again.

To restore a backup:
1. Stop the server, and leave its data folder as it is.
2. Run the command that made the backup, with the backup as FOLDER, and a NEW_FOLDER that doesn't exist yet. The backup then stays as it was.
3. Start the server with NEW_FOLDER as DATA, and with DATA_THERE=1.
4. All that was saved after the backup is lost, so repeat any later change to a password, a role or who is disabled. A copy by cp also brings back the sessions that were open then.

slow/online.py follows these steps in a clean clone. It has passed for the release and for cp. `stet deploy docker` and out/backup **haven't been tried**, since this project's copy of Stet lacks their programs and their guide. So run that script before you rely on them.
