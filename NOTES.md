# Notes

## Open questions
- **Do `stet deploy docker` and out/backup work where the app is released?** This project's copy of Stet lacks their programs and their guide, so neither has been tried, and nor has restoring with out/backup. Please run slow/online.py with a full copy. So that there's a backup meanwhile, README.md now allows cp while the server is stopped. Should that stay?

## Rules that must always hold
Who may do what:
- Nobody gets in without an invitation.
- An **operator** asks for tests, and sees and cancels only their own requests. They can see which tests the kept water could answer, but can't open or change the bottle log.
- A **chemist** does all that too, sees every request, and keeps the bottles, the kinds of bottle, the tests, the sampling points and the bench notes. Only the laboratory accepts, declines, starts or reports on a request. A chemist can invite and disable operators.
- The **lab manager** is a chemist who also gives out roles. Once a test has had any request, only the manager may add a kind of bottle to it or lengthen any of its limits. Any chemist may shorten a limit, or remove a kind.
- Every link in the menu opens its screen, for each role that's shown it.
- Bench notes are the whole laboratory's. No operator is ever shown one, or told that there is one.

Water and time:
- No more is promised from a bottle than is left in it, even when two chemists accept at once.
- What a bottle shows as promised and as used is just what its requests add up to.
- A request is only given water from the sampling point and the day that it asked about, and just as much as its test needs.
- A test takes all its water from one bottle. Each request takes its own, even if another asks for the same test on the same water.
- A test starts with the volume that it needs at that moment, so its volume can't be changed while it has accepted requests.
- Each bottle has one kind. A test takes at least one kind and none twice, each with its own age limit. In every rule, a test's limit is the one for that bottle's kind.
- A kind can't be removed from a test that has an accepted request on such a bottle, even a missed one.
- No test is accepted or started from a kind of bottle that it doesn't take, or past that kind's limit, by the time that's logged then, even when two people act at once. A bottle can't have been collected in the future.
- A bottle that has ever been promised keeps its kind, and is never made to look fresher, whoever asks. If it was logged as the wrong kind or as too old, it's discarded and logged again under a new label.
- A discarded bottle is empty. Its time can be corrected to an earlier one on the same day, and its other details stay fixed.
- Canceling gives the water back only if the test hadn't begun. Water that's been used never comes back.
- Nobody accepts a request without being shown which other requests that would leave short.

The record:
- No bottle, point, test or kind is given a label or a name that's the same as another of its sort, even when two people act at once. Two are the same if they match once case is ignored, characters that show nothing are dropped, and each run of white space of any sort is one space, with none at the ends.
- A request or a bottle is only saved for the day that its form showed when it was sent.
- A result is only given for a test that was started.
- Nobody changes who asked for a test, or their question, or which test, point and day it's for. A declined or canceled request stays so.
- A request keeps the names of the test and the point that it was asked under, wherever it's shown, searched or sorted. A renamed test or point is still the same one for every other rule.
- While any of a bottle is promised, and once any has been used, nobody changes its point or its day. Its time can be corrected to an earlier one on that day.
- A test that has begun keeps its start time, its volume, and the limit and the kind's name that it began with. No later change to a test or a kind alters those, or its warning. Its sample's age goes by the corrected time.
- A result from a sample that was past its limit, by the corrected time, is never shown without "Started past the sample's age limit". Exactly at the limit is in time.
- A request's "Results to compare" never has the request itself, one that isn't reported, one for another test, another point or a later day, or one that the reader may not open.
- Each of those lines has the time, kind, result and unit that are on that request's own screen, whatever has since been corrected or renamed, and its warning if it started late.
- Each change to a request or a bottle adds a line to its history, which says who made it and when. A bottle's new time also adds one, with both times, to each request that holds or has used its water.
- Adding a test, a sampling point or a kind of bottle, or changing anything about one, adds a line to its history, which says who, when, and from what to what. A test's names each kind that was added, removed or changed, with the limits. The laboratory can read that, and operators can't.
- History and bench notes are only ever added to.

## Other rules
- Every day and time is Singapore's, whatever the device's clock or zone says.
- A sampling point or a test can be retired, but not removed. It then takes no new bottles or requests, and those that it has go on.
- A kind of bottle can be retired, but not removed. It then can't be given to a bottle or added to a test, and those that have it go on.
- A new laboratory starts with one ordinary kind, General. In data from before there were kinds, every bottle is General, every test takes it with the limit that it had, and every test that had begun reads General. Its history starts with its first change.
- A bottle is shown under the present names of its point and its kind, and the log's search finds both.
- Opened by a request's "log it", the form that logs a bottle begins with that request's day, and its point unless that's retired. Opened in any other way, it begins with today and no point. Both can be changed, and the time is always blank.
- The form that logs a bottle preselects a kind only if there's just one to choose. So does the form that adds a test.
- A bottle of a kind that the test doesn't take is offered last, freshest first, as "Wrong kind of bottle" and with no start time. It never counts as water for that test. If the point and day has only such bottles, the test says "No bottle of the right kind".
- The Ask screen, the list of tests and a request with no bottle show each of the test's kinds with its limit, in order of name. A request that holds or has used water shows its bottle's kind, limit and collection time, to the operator too.
- Volumes are whole milliliters, up to 50 liters. Age limits are whole hours, up to a year. The list of tests sorts by each one's longest limit.
- A search of over 2,000 bytes is refused.
- A discarded bottle's label stays taken, and so does the name of a retired point, test or kind.
- Twins that were saved under the earlier rule keep their labels and names, and work as before. Any change to a twin's own spelling, even of case, is refused until it no longer matches the other.
- While Ask's day is empty, half typed or not a real day, nothing is sent, no day shows as chosen and no test's chances are shown. The test and the question stay. Typing a real day or pressing any of the week's puts it right.
- In any form, a day or a month that's left as 0 stops the press. Chromium then makes it 01 and the message goes, so the next press sends what's now shown.
- A request's day can't be in the future, or over a year ago. It's taken even if no bottle would do, since one may yet be logged.
- Nobody can ask for the same test on the same point and day while their last such request is open. Otherwise a person may have any number open.
- The suggested bottle is the suitable one that leaves the fewest other requests short, then the fewest that may not fit together, then has the latest start time, then is the emptiest. A warning doesn't stop a chemist, who can accept anyway.
- A waiting request's deadline is the latest start time of any bottle that would do.
- A bottle's warnings consider only the other waiting requests that take its kind and, in turn, those that share a kind with them, to the end of the chain.
- A chemist is also warned if the other requests would each fit but may not fit together. With several bottles, that warning can be needless.
- A chemist can return an accepted request to waiting, or decline it, and its water is then free again. Declining takes a reason, which the operator reads.
- A waiting request doesn't stop a kind from being removed from its test.
- A new age limit applies at once to every request that hasn't been started, so a longer one can revive a missed request.
- A test may start at the very moment of its limit. An accepted request that misses it keeps its water until a chemist reopens or declines it, or it's canceled.
- A chemist can cancel someone else's request, as when a run fails, but has to say why.
- A result can be corrected, and the history keeps the earlier value.
- A chemist records a spill, or water taken for routine work, by measuring what's left. That's refused if it's less than is promised, until enough requests are returned to waiting or declined. A promised bottle can't be discarded either.
- A bottle from the first release counts as once promised if any of its water was promised or used at the upgrade. Its tests and points have no history from before then.
- A bottle's logged volume can't be corrected while it has a measured loss, which has to be taken back by measuring it again. Measuring a discarded bottle brings it back.
- A result keeps the unit that it was reported in.
- At every stage, a request's screen has "Results to compare": up to three other reported requests for its test and point, from its day or before. The latest collection time comes first, and on a tie the one that was asked for later. Renaming, retiring or discarding leaves none out. Each line links to its request, and with none it says "No results to compare".
- An operator's results to compare are the latest three of their own, and the list says that it has only theirs.
- An open screen's results to compare keep up with reports and corrections. A change in them doesn't make a decision out of date.
- An earlier collection time gives an accepted request an earlier deadline, which it may have missed. The form says that it can't be undone.
- A test that began late has its warning while it's running, and if it's canceled too. An age is shown rounded down, so one that reads the same as its limit may be a little over and have the warning.
- On the laboratory's desk, urgent requests are decided first, and otherwise the nearest deadline comes first. An operator's desk has their six latest answers, and one counts as new when its result or its sample's time is corrected. Nobody is mailed about a request.
- A decision made on a screen that's out of date is refused, and can be made again. For accepting, that's when the volume, the deadline or the warning has changed. For measuring or discarding, it's when what's left has changed, or how many waiting requests it would suit. For any other decision, it's any change to the request, or to the unit that its result would be in.
