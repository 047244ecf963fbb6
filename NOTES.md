# Notes

## Rules that must always hold
1. Nothing sleeps past its last waking date.
2. Follow-ups never wait on one another in a circle. Every one that a sleeper names counts, even in a `cancel_if` or a branch that's been ruled out.
3. A snooze wakes at most once, and keeps the condition and dates that it was set with.
4. What happened or was logged before I set a snooze never satisfies it, even if the snooze that it replaced had heard it.
5. A follow-up wakes when its condition comes true, and is only canceled for me if my own `unless` said so.
6. Every open follow-up belongs to someone in the team, and is on their daily list while it's awake.
7. Nobody outside my team sees or changes its work.
8. Once I remove someone, no invitation made before then lets anyone into my team.
9. While a sign-up code is set, nobody gets an account without it.
10. An event that I've taken back never again wakes or cancels anything, and no promise stays canceled because of it. What a person did about it still counts: if they finished a follow-up that it woke, and that canceled another, the other stays canceled.
11. What a person finished or canceled by hand stays closed, and what the service canceled only reopens by a retraction.
12. Once I've corrected a follow-up's account, nothing logged on the wrong one wakes or cancels it. It does still hear of the follow-ups that it names, even one that such an event cancels.
13. A correction never counts as putting a follow-up off.
14. Neither full memory nor one team's backlog stops the service from ending the snoozes that are due. For data that filled the memory under an older release, which kept no room for endings, it's enough that raising `STET_MEMORY` lets them end.
15. Two spellings of one account behave alike in everything.
16. If a follow-up of mine is still asleep when its own `ends_at` has come, my daily list says so. One that's only late because another's ending is stuck isn't counted.

## Other rules

### Snoozes
- A snooze is refused if one of its dates has begun, if it names a follow-up that's closed, if it has an empty `all` or `any`, or if it's longer than the team's longest. That's 365 days unless the founder chooses another.
- Each snooze counts as putting the follow-up off, even if it only mends a slip in the last.
- In a tie, coming true beats being unnecessary, which beats being impossible. On its last waking date, a follow-up wakes and isn't canceled.
- An `any` whose branches have all failed is only unnecessary if each of them was.
- What was canceled for a member who has since been removed is on nobody's daily list.

### Events
- An event can't be dated in the future. A delay counts from the first time that its event happened since the snooze was set.
- A reply that's logged after a follow-up has woken cancels nothing, even if it's dated before the waking.
- If the server's clock is set back, a closing or an event with no `happened_at` still counts, as coming just after all that a snooze has heard. The snooze may not end until the clock is back at that time.
- A sleeper isn't told of an event that an older release took for another account's, though it counts if a retraction or a correction has the snooze look through the log. If such accounts together have over 1,000 follow-ups waiting for the same thing, they all stay and still wake, but no new snooze may join them.

### Retractions and corrections
- An event that a snooze catches up on, after a retraction or a correction, counts from when it happened. That holds even if it was logged late, after the snooze would otherwise have woken. A retracted event is never caught up on.
- A canceled follow-up is judged again even on the cancellation of one that has since come back. If it stays canceled, its reasons give the events that now count.
- A snooze that was due before a correction has ended first, on the account that it had, even if the timer hadn't run yet.
- A correction that ends a snooze leaves it waiting for nothing, so the quota of 1,000 doesn't refuse it.
- In a correction, a `title` or `account` that's null gets 400.

### Members
- An invitation that has ended gets the same 404 as one that never existed, and doesn't count toward its sender's quota.
- A lead can't remove themselves.
- The sign-up code is checked before the name and password, and one that isn't text counts as missing. It never appears in a reply, the log or the stored data.
