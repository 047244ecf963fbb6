# Reviews

## 2027-01-07, at 74775b2
Two bugs, both seen in the built server.

### 1. Once memory is full, the timer can stop, and follow-ups sleep past their last date
**Input.** Start with `STET_MEMORY=128M`.
1. In Ann's team, add 10,000 follow-ups, 1,000 on each of ten accounts. Snooze each with `wake_by` in 30
   days, until `{"unless": {"wait_for": {"all": [{"event": "sample_arrived"}, {"event": "order"}]},
   "cancel_if": {"date": TOMORROW}}}`. Log a `sample_arrived` on each account.
2. In Bob's own team, in the same time zone, snooze one follow-up until a `reply`, with `wake_by` TOMORROW.
3. Log events with notes of 2,000 bytes until they get 507, which took 27,141. Wait for midnight.

**Right answer.** Ann's are all canceled, and Bob's wakes. SPEC.md gives every snooze a last waking
date, NOTES.md has that as rule 1, and README.md says that when memory is full "the timer still wakes
sleepers".

**What it did.** Two minutes after midnight, 6,527 of Ann's were still asleep. So was Bob's, past its last
date, and his daily list was empty, with 200 and no warning. `/healthz` gave 200. Only the log said "due
is stuck … memory is full, so nothing was saved". Half a minute after a restart, Bob's and 4,247 of Ann's
still slept, and waking another by hand got 507. A restart with more memory ended them all.

It takes many endings on a full server. At 128M, 10,000 plain "tomorrow unless `reply`" stopped with 6,774
asleep, and 1,000 all woke. 3,000 of the largest snoozes stopped it too, and then logging in got 503. At
512M, one team's 10,000 all ended, though after 10,000 of the largest, logging in got 507 until a restart.

### 2. A Turkish account in capitals counts as another account
**Input.** A follow-up on `İş Bankası` waits for a `reply`, and one is logged on `İŞ BANKASI`. Another, on
`Işık`, waits for three days after `sample_arrived`, hears one, and is then corrected to `IŞIK`.

**Right answer.** The first wakes, and the second keeps its `ends_at`. Each pair differs only in case.
NOTES.md says that "accounts match whatever their case", and README.md that a new spelling "only changes
how it's shown".

**What it did.** The first slept on, and `GET …/events?account=İş Bankası` was empty. The second forgot the
sample, and its `ends_at` moved from 10 January to its last date, 6 February. Every request succeeded.
Greek `Οδός` and `ΟΔΟΣ` don't match either. `Straße` and `STRASSE` do.

### For the owner to decide
Each is as NOTES.md or README.md says, was tried, and could hurt a user.
- **A correction can cancel a promise that would have woken.** A waits for `order` unless `reply`. On Acme
  an order is logged, and then a reply that's dated before it. A twin that was always on Acme is awake,
  but correcting A from Acne cancels it. Should it wake?
- **Likewise, a promise can stay canceled because of a retracted event,** despite rule 10. A waits for any
  of "`order` unless `reply`" and "`x` unless `paid`". Log a mistaken reply, an order, a reply that's dated
  before the order, and `paid`. Retract the first, and A stays canceled. A twin that never heard it woke.
- **The wrong account can still wake a corrected follow-up through another,** despite rule 12. A waits for
  B, and both are on Acne. A is corrected, a reply on Acne cancels B, and A wakes. B then can't be
  corrected (409 `closed`), so only retracting the reply brings it back, even if that was a real reply.
- **Correcting to another account and back loses an old event for good,** if it's one that gets
  `cannot_retract`. With data from before retractions, `ends_at` went from 10 January to 6 February.
- **A reason can go stale.** After a retraction reopens B, the follow-up that B's cancellation woke still
  says that what it waited for "can no longer happen".
- **Accounts that look alike don't match:** `O'Neil` and `O’Neil`, or `Acme Corp` with two spaces or a
  no-break space. The follow-up sleeps through the reply.
- **A full server refuses a retraction** (507), so the promises that a mistake canceled stay canceled.
- **What was canceled for a member who is then removed** is on nobody's daily list.
- **Guesses at the sign-up code aren't slowed.** 3,000 took under a second.

### Tried, with nothing found
- 320 random runs of 150 requests, against a model written for this review: nested conditions, circles,
  backdated events, retractions, corrections and closings. Statuses, `ends_at` and `reopened` all agreed.
  Each run was within one day.
- Outsiders, a removed member, another team's cursors, repeats, corrections that race with events, and
  restarts after a kill. Data from the build before retractions.
- Odd bodies, ids, text and time zones, and events dated at a change of the clocks.
- The deepest conditions, a circle of 10,000, and removing the owner of 10,000 of the largest snoozes.
- A real midnight with 10,000 linked endings, and a kill five seconds in. Each ended once, within 61
  seconds, and another team's writes took at most 0.2 seconds.

## 2027-01-07, at cae8a6e
A second look at the same code, mostly at what the review above left out: outages, a disk that can't be
written, a clock that's wrong, and runs of many days. One new bug, seen in the built server with its clock
shifted. The two above haven't been mended, and weren't tried again.

### 1. After an outage, one large team's backlog holds up every team for minutes
**Input.** On 1 March, add 10,000 follow-ups to Ann's team, on UTC and spread over ten accounts. Snooze
each with `wake_by` 31 March.
1. The first 1,000 wait for `{"unless": {"wait_for": {"event": "order"}, "cancel_if": {"date": "2027-03-02"}}}`.
2. Each of the other 9,000 waits for `{"any": [{"date": "2027-03-03"}, {"all": [{"done": ID}, …]}]}`.
   Counting from 0, number i names 47 of the first 1,000: those from i to i + 46, modulo 1,000.
3. Stop the server, and start it at 08:00 on 3 March. Bob, in a team of his own, logs an event every half
   second.

**Right answer.** The backlog ends in "about a minute for the largest team", as NOTES.md says, and other
teams carry on. With no outage, the same snoozes ended in 40 to 44 seconds over the two midnights, and
Bob never waited over 0.05 seconds.

**What it did.** It took about 110 seconds, in each of four runs. Bob's writes waited 10 seconds at a
time, and 90 seconds in all. Logging in took up to 10 seconds, and Ann's events got 503 `still_waking`
throughout. The log said eight times that "due is stuck … it took too long, so it wasn't saved". Every
snooze did end at last.

It takes a team near its limits. Longer titles and more dates took 196 and 223 seconds. With 20 names in
place of 47, it was over in 6 seconds, and Bob waited 2. It can happen briefly with no outage: when a
reply canceled the 1,000 five seconds before 3 March, Bob waited 9 seconds, once.

### For the owner to decide
Each was tried, breaks no rule in NOTES.md or README.md, and could hurt a user.
- **One manager can use up a team's quotas for good.** A million events and 500,000 follow-ups took three
  and a half minutes. Even once he was removed, logging a real reply got 409. So "5 March unless `reply`"
  woke, and said that no reply had come. Nothing frees either quota.
- **After an outage of over a week, a cancellation may be on no daily list.** One was due on 2 March, and
  the server came back on the 10th. It was canceled then, as of the 2nd, and `canceled` was empty.
- **While the disk can't be written, the daily list looks normal.** It gave 200, without a follow-up whose
  last date had begun, and `/healthz` gave 200 too. Only writes (507) and the log showed anything wrong.
- **A clock that was fast loses a dated reply.** Snooze until a `reply` while the clock is three days
  ahead, and put it right. A reply with a true `happened_at` gets 201 and never counts. One with no
  `happened_at` wakes the follow-up three days late, and the reason gives that day as the reply's.
- **A clock that jumps ahead cancels for good.** Three seconds in the wrong year canceled "`order` unless
  20 March". With the clock put right it stayed canceled, and there's no event to retract.
- **A team with 10,000 open follow-ups can't take back an event that canceled one** (409). Until it closes
  something, its other sleepers go on counting that event.
- **Putting off only the last date loses what was heard.** "Three days after `sample_arrived`" had heard
  the sample. Snoozed again with a later `wake_by`, its `ends_at` went from 12 March to 30 April.

### Tried, with nothing found
- 100 random runs of 150 steps, against a new model, over weeks and in nine time zones as their clocks
  change. They had outages, backdated events, retractions and corrections, and compared statuses, `since`,
  `ends_at`, the events that reasons give, and both lists. 98 agreed. Two stopped at Havana's midnight,
  which the next line explains.
- Midnight in 598 zones, around each change of the clocks for three years. Thirteen names in Canada, Cuba
  and Morocco differed by an hour from Python's zone data, which is older (2025b, against 2026f).
- A disk that refuses writes across midnight, by a limit on the size of files. Nothing was lost, and the
  timer caught up within two seconds of there being room.
- Each data file cut short, emptied, removed or damaged: the server either refused to start or lost
  nothing. A second server on the same data, and data reached through a link.
- A retraction, a correction and a restart while the clock is set back.
- Lists in a team with 500,000 follow-ups and a million events, paging through ties, a repeated retraction
  that reopens 1,000, and a condition that names the same thing twice.
- The deepest conditions across restarts, and 9,000 of them in a retraction and a removal. A century's
  snooze, 50 clients retrying through a midnight of 10,000 endings, and odd ways to send the sign-up code.
