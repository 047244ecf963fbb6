# Reviews

## 2027-01-07, at 74775b2
Two bugs, both seen in the built server.

### 1. Once memory is full, the timer can stop, and follow-ups sleep past their last date
**Input.** Start with `STET_MEMORY=128M`.
1. In Ann's team, add 10,000 follow-ups, 1,000 on each of ten accounts. Snooze each with `wake_by` in 30
   days, until `{"unless": {"wait_for": {"all": [{"event": "sample_arrived"}, {"event": "order"}]},
   "cancel_if": {"date": TOMORROW}}}`. Log a `sample_arrived` on each account.
2. In Bob's own team, in the same time zone, snooze one follow-up until a `reply`, with `wake_by` TOMORROW.
3. Log events with notes of 2,000 bytes until they get 507, which took 27,141. Wait for midnight.

**Right answer.** Ann's are all canceled, and Bob's wakes. SPEC.md gives every snooze a last waking
date, NOTES.md has that as rule 1, and README.md says that when memory is full "the timer still wakes
sleepers".

**What it did.** Two minutes after midnight, 6,527 of Ann's were still asleep. So was Bob's, past its last
date, and his daily list was empty, with 200 and no warning. `/healthz` gave 200. Only the log said "due
is stuck … memory is full, so nothing was saved". Half a minute after a restart, Bob's and 4,247 of Ann's
still slept, and waking another by hand got 507. A restart with more memory ended them all.

It takes many endings on a full server. At 128M, 10,000 plain "tomorrow unless `reply`" stopped with 6,774
asleep, and 1,000 all woke. 3,000 of the largest snoozes stopped it too, and then logging in got 503. At
512M, one team's 10,000 all ended, though after 10,000 of the largest, logging in got 507 until a restart.

### 2. A Turkish account in capitals counts as another account
**Input.** A follow-up on `İş Bankası` waits for a `reply`, and one is logged on `İŞ BANKASI`. Another, on
`Işık`, waits for three days after `sample_arrived`, hears one, and is then corrected to `IŞIK`.

**Right answer.** The first wakes, and the second keeps its `ends_at`. Each pair differs only in case.
NOTES.md says that "accounts match whatever their case", and README.md that a new spelling "only changes
how it's shown".

**What it did.** The first slept on, and `GET …/events?account=İş Bankası` was empty. The second forgot the
sample, and its `ends_at` moved from 10 January to its last date, 6 February. Every request succeeded.
Greek `Οδός` and `ΟΔΟΣ` don't match either. `Straße` and `STRASSE` do.

### For the owner to decide
Each is as NOTES.md or README.md says, was tried, and could hurt a user.
- **A correction can cancel a promise that would have woken.** A waits for `order` unless `reply`. On Acme
  an order is logged, and then a reply that's dated before it. A twin that was always on Acme is awake,
  but correcting A from Acne cancels it. Should it wake?
- **Likewise, a promise can stay canceled because of a retracted event,** despite rule 10. A waits for any
  of "`order` unless `reply`" and "`x` unless `paid`". Log a mistaken reply, an order, a reply that's dated
  before the order, and `paid`. Retract the first, and A stays canceled. A twin that never heard it woke.
- **The wrong account can still wake a corrected follow-up through another,** despite rule 12. A waits for
  B, and both are on Acne. A is corrected, a reply on Acne cancels B, and A wakes. B then can't be
  corrected (409 `closed`), so only retracting the reply brings it back, even if that was a real reply.
- **Correcting to another account and back loses an old event for good,** if it's one that gets
  `cannot_retract`. With data from before retractions, `ends_at` went from 10 January to 6 February.
- **A reason can go stale.** After a retraction reopens B, the follow-up that B's cancellation woke still
  says that what it waited for "can no longer happen".
- **Accounts that look alike don't match:** `O'Neil` and `O’Neil`, or `Acme Corp` with two spaces or a
  no-break space. The follow-up sleeps through the reply.
- **A full server refuses a retraction** (507), so the promises that a mistake canceled stay canceled.
- **What was canceled for a member who is then removed** is on nobody's daily list.
- **Guesses at the sign-up code aren't slowed.** 3,000 took under a second.

### Tried, with nothing found
- 320 random runs of 150 requests, against a model written for this review: nested conditions, circles,
  backdated events, retractions, corrections and closings. Statuses, `ends_at` and `reopened` all agreed.
  Each run was within one day.
- Outsiders, a removed member, another team's cursors, repeats, corrections that race with events, and
  restarts after a kill. Data from the build before retractions.
- Odd bodies, ids, text and time zones, and events dated at a change of the clocks.
- The deepest conditions, a circle of 10,000, and removing the owner of 10,000 of the largest snoozes.
- A real midnight with 10,000 linked endings, and a kill five seconds in. Each ended once, within 61
  seconds, and another team's writes took at most 0.2 seconds.
