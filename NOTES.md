# Notes

## Rules that must always hold
Who may do what:
- Nobody gets in without an invitation.
- An **operator** asks for tests, and sees and cancels only their own requests. They can see which tests the kept water could answer, but can't open or change the bottle log.
- A **chemist** does all that too, sees every request, and keeps the bottles, the kinds of bottle, the tests, the sampling points and the bench notes. Only the laboratory accepts, declines, starts or reports on a request. A chemist can invite and disable operators.
- The **lab manager** is a chemist who also gives out roles. Once a test has had any request, only the manager may add a kind of bottle to it or lengthen any of its limits.
- Every link in the menu opens its screen, for each role that's shown it.
- Bench notes are the whole laboratory's. No operator is ever shown one, or told that there is one.

Water:
- No more is promised from a bottle than is left in it, even when two chemists accept at once. What it shows as promised and as used is just what its requests add up to, and a discarded bottle is empty.
- A request is only given water from the sampling point and the day that it asked about. It takes just its test's volume, all from one bottle, and shares it with no other request. So a test's volume can't be changed while it has accepted requests.
- Canceling gives the water back only if the test hadn't begun. Water that's been used never comes back.
- Nobody accepts a request without being shown which other requests that would leave short.

Kinds and age limits:
- Each bottle has one kind. A test takes at least one kind and none twice, each with its own age limit. A kind can't be removed from a test that has an accepted request on such a bottle, even a missed one.
- No test is accepted or started from a kind of bottle that it doesn't take, or past that kind's limit, by the time that's logged then, even when two people act at once. Exactly at the limit is in time. A bottle can't have been collected in the future.
- A test that has begun keeps its start time, its volume, and the limit and the kind's name that it began with, whatever later happens to the test or the kind.

Correcting a bottle:
- A bottle that has ever been promised keeps its kind, and is never made to look fresher, whoever asks. While any of it is promised, and once any has been used, it keeps its point and its day too. A discarded bottle keeps all its details but its time.
- Any bottle's time can be corrected to an earlier one on the same day, and each request that holds or has used its water then goes by that. So an accepted request may have missed its deadline. A test that turns out to have begun past its limit is never shown without "Started past the sample's age limit", whether it's running, reported or canceled.

The record:
- No bottle, point, test or kind is given a new or changed label or name that's the same as another of its sort, even a discarded or retired one, and even when two people act at once. Two are the same if they match once case is ignored, characters that show nothing are dropped, and each run of white space of any sort is one space, with none at the ends. A twin in older data may keep its exact spelling, or take a name that's free.
- A request or a bottle is only saved for the day that its form showed when it was sent.
- A result is only given for a test that was started.
- Nobody changes who asked for a test, or their question, or which test, point and day it's for. A declined or canceled request stays so.
- A request keeps the names of the test and the point that it was asked under, wherever it's shown, searched or sorted. Every other rule goes by the test and the point themselves, whatever they're called.
- At every stage, a request's "Results to compare" has the latest three other reported requests for its test and point, from its day or before, that the reader may open. The latest collection time comes first, and on a tie the one that was asked for later. Each line links to its request, and keeps up with the time, kind, result, unit and warning that are on that request's own screen. An operator's list says that it has only theirs, and an empty one says "No results to compare".
- Each change to a request, a bottle, a test, a point or a kind adds a line to its history, which says who made it and when. A bottle's new time also adds one, with both times, to each request that holds or has used its water. The line for a test, a point or a kind says from what to what, with each kind's limit, and only the laboratory can read it.
- History and bench notes are only ever added to.

## Other rules
The laboratory's lists:
- Every day and time is Singapore's, whatever the device's clock or zone says.
- A sampling point, a test or a kind can be retired, but not removed. No new bottle or request can have a retired one, and no bottle or test can be changed to it. Those that already have it go on.
- General is an ordinary kind, whose history starts with its first change. In data from before there were kinds, every bottle is General, and every test that had begun reads General.
- A bottle from the first release counts as once promised if any of its water was promised or used at the upgrade. That release's tests and points have no history from before then.
- Volumes are whole milliliters, up to 50 liters. Age limits are whole hours, up to a year. The list of tests sorts by each one's longest limit.
- Any chemist may shorten a test's limit, or remove a kind from it. A new limit applies at once to every request that hasn't been started, so a longer one can revive a missed request.
- A search of over 2,000 bytes is refused.

Bottles:
- A bottle is shown under the present names of its point and its kind, and the log's search finds both.
- Opened by a request's "log it", the form that logs a bottle begins with that request's day, and its point unless that's retired. Opened in any other way, it begins with today and no point. Both can be changed, and the time is always blank.
- The form that logs a bottle preselects a kind only if there's just one to choose. So does the form that adds a test.
- Once a bottle has been promised, its Correct form says that an earlier time can't be undone. If it was logged as the wrong kind or as too old, it's discarded and logged again under a new label.
- A chemist records a spill, or water taken for routine work, by measuring what's left. That's refused if it's less than is promised, until enough requests are returned to waiting or declined. A promised bottle can't be discarded either.
- A bottle's logged volume can't be corrected while it has a measured loss, which has to be taken back by measuring it again. Measuring a discarded bottle brings it back.

Asking:
- While Ask's day is empty, half typed or not a real day, nothing is sent, no day shows as chosen and no test's chances are shown. The test and the question stay. Typing a real day or pressing any of the week's puts it right.
- In any form, a day or a month that's left as 0 stops the press. Chromium then makes it 01 and the message goes, so the next press sends what's now shown.
- A request's day can't be in the future, or over a year ago. It's taken even if no bottle would do, since one may yet be logged.
- Nobody can ask for the same test on the same point and day while their last such request is open.
- The Ask screen, the list of tests and a request with no bottle show each of the test's kinds with its limit, in order of name. A request that holds or has used water shows its bottle's kind, limit and collection time, to the operator too.

Deciding and reporting:
- The suggested bottle is the suitable one that leaves the fewest other requests short, then the fewest that may not fit together, then has the latest start time, then is the emptiest. A waiting request's deadline is the latest start time of any bottle that would do.
- A bottle of a kind that the test doesn't take is offered last, freshest first, as "Wrong kind of bottle" and with no start time. It never counts as water for that test. If the point and day has only such bottles, the test says "No bottle of the right kind".
- A chemist is also warned if the other requests would each fit but may not fit together, which can be needless if there are several bottles. A bottle's warnings consider only the waiting requests that take its kind and, in turn, those that share a kind with them. The chemist can accept anyway.
- An accepted request that has missed its limit keeps its water until a chemist returns it to waiting or declines it, or it's canceled.
- Declining takes a reason, which the operator reads. So does canceling someone else's request, which a chemist may do when a run fails.
- A result can be corrected, and the history keeps the earlier value. It keeps the unit that it was first reported in.
- A sample's age is shown rounded down, so one that reads the same as its limit may be a little over and have the warning.
- On the laboratory's desk, urgent requests are decided first, and otherwise the nearest deadline comes first. An operator's desk has their six latest answers, and one counts as new when its result or its sample's time is corrected. Nobody is mailed about a request.
- A decision made on a screen that's out of date is refused, and can be made again. For accepting, that's when the volume, the deadline or the warning has changed. For measuring or discarding, it's when what's left has changed, or how many waiting requests it would suit. For any other decision, it's any change to the request, or to the unit that its result would be in, but not to its results to compare.
