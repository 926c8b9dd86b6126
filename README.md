# Enough Left in the Bottle

A water laboratory's desk for follow-up tests. An operator asks for a test on the water from one sampling point and day. The app finds a kept bottle that's still fresh enough and full enough, shows the latest time that the test can start, and warns the chemist if accepting would leave too little for another request. Chemists accept or decline, run the test and report, with bench notes that no operator sees.

    ADMIN_EMAIL=you@example.com ADMIN_PASSWORD=a-long-password stet run

Open http://127.0.0.1:8080 and sign in with those as the lab manager. The desk lists what to set up. Everyone else is invited from People, and with no mail settings their links are printed. Managers give out roles, and can demote or disable each other. It needs Node 22.15 or later.

NOTES.md has the rules and the open questions. In the code, start with src/records.stet, src/rules.stet and src/workflow.stet. src/matching.stet chooses bottles, and the page is in site/src/.

## What's proved
`stet prove` shows these for every mutation, including any that's added later. It takes Stet's store on trust, which makes one change at a time.
- What a bottle has promised and used is just what its requests add up to. No more is promised than is left, which is part of a bottle's type, so it's also checked whenever one is built or read.
- No test is accepted or started past its age limit, going by the collection time and the limit that the chemists have entered.
- A request is only promised its test's volume, from a bottle of its point and day. Working out a bottle's day in Singapore is only tested.
- A request moves in order, so a result needs a started test, and used water stays used. A bottle that's promised or used keeps its point and time.
- An operator can only add and cancel their own requests, and changes nothing in a bottle but by freeing what was promised. What was asked never changes, and history and bench notes are only added to.

It shows these for the one function that does each. That the exports call it with the right values is only tested.
- Canceling an accepted request frees just what it was promised. Canceling at any other stage changes no bottle.
- An open request can always be canceled, and an accepted one started while its sample is fresh. The check before accepting passes whenever the request is waiting and the bottle suits it.
- Among the bottles and requests that it's given, the matcher puts a suitable bottle first if there is one. It says that a request would be left short exactly when that has a bottle now and would have none. Gathering those bottles and requests is only tested.
- The functions in src/access.stet give an operator only their own requests.

The compiler also checks that only one function can look inside a saved bench note, and that one needs a chemist or a manager.

## What's only tested
`stet test` runs the real page and server together, on a simulated browser, network, disk and clock.
- Everything that the page shows and does, and the wording of refusals.
- That an operator is sent nothing of another's requests, and the same replies with a bench note as without one.
- Chemists who accept at once, a start that races a cancellation, screens that are out of date, lost replies and crashes.
- The warning that the other requests may not fit together. It's compared with a search of every way to share a few bottles.
- That a test's volume can't change while it's promised, and all that's to do with accounts.

## Stet's parts
The page uses the look, data_table, dialog, tabs, toasts, avatar and icons. It leaves out combobox, since a plant's few points and tests are better seen all at once, and relative_time, since the time left has to come from the server's clock and not the device's.

## Putting it online
Stet's pages are experimental.

For a hosting service, run `stet release --verify --target x86_64-linux-gnu` and then `stet deploy docker`, which adds a Dockerfile and out/backup. Ship everything in out/, and give it these settings. `stet doc DEPLOY BACKUPS` has the rest.
- HOST=0.0.0.0 serves other machines, and PORT is 8080 by default. HOSTS lists the names that people call it by, separated by commas, such as notes.example.com or a router's nas.lan or nas.fritz.box. The server refuses any other, apart from an address or a local name such as localhost.
- STET_BEHIND_PROXY=https says that a proxy in front of it handles TLS. With no proxy, as on a local network, set it to `none`. Passwords and cookies then travel unencrypted.
- DATA is the folder that it saves in, which has to be on a disk that lasts. After the first start, set DATA_THERE=1, so that it won't start empty if that disk is missing. Back it up with `out/backup --from FOLDER --to NEW_FOLDER`, and never with cp.
- ADMIN_EMAIL and ADMIN_PASSWORD add the lab manager. Use an address that's yours, since its mail can reset the password. If no manager can sign in, a new address adds another.
- SMTP is the mail relay's HOST:PORT, and SMTP_LOGIN is user:password@HOST if it needs a login. MAIL_FROM is the sender's address, and SITE_URL is where a mail's links lead.
