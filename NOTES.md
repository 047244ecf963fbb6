# Notes

## Open questions
- Should `overdue` count a sleeper that's only late through another? If A waits for B, and B's cancellation is stuck, A should have woken, but its own `ends_at` hasn't come. The ticket defines `overdue` by `ends_at`, so only B is counted, on its own owner's list. That falls short of rule 16 for A's owner, though `/healthz` does give 503.
- Is it enough to raise `STET_MEMORY` for data that filled it under an older release? That kept no room for endings, so with the same memory its sleepers can still get stuck, against rule 14, and nearly every write gets 507.

## Rules that must always hold
1. Nothing sleeps past its last waking date.
2. Follow-ups never wait on one another in a circle.
3. A snooze wakes at most once, and keeps the condition and dates that it was set with.
4. What happened before I set a snooze never satisfies it.
5. A follow-up wakes when its condition comes true, and is only canceled for me if my own `unless` said so.
6. Every open follow-up belongs to someone in the team, and is on their daily list while it's awake.
7. Nobody outside my team sees or changes its work.
8. Once I remove someone, no invitation made before then lets anyone into my team.
9. While a sign-up code is set, nobody gets an account without it.
10. An event that I've taken back never again wakes or cancels anything, and no promise stays canceled because of it.
11. What a person finished or canceled by hand stays closed.
12. Once I've corrected a follow-up's account, nothing logged on the wrong one wakes or cancels it.
13. A correction never counts as putting a follow-up off.
14. Neither full memory nor one team's backlog stops the service from ending the snoozes that are due.
15. Two spellings of one account behave alike in everything.
16. If a follow-up of mine is asleep when it should have ended, my daily list says so.

## Other rules
- If a cancellation makes a wait impossible, its follow-up wakes at once and says why.
- A reply that's logged after a follow-up has woken cancels nothing, even if it's dated before the waking.
- Each team has a longest snooze, which is 365 days unless its founder chooses another.
- A snooze is refused if one of its dates has begun, if it names a follow-up that's closed, or if it has an empty `all` or `any`.
- Every follow-up that a sleeper names counts toward a circle, even in a `cancel_if` or a branch that's been ruled out.
- In a tie, coming true beats being unnecessary, which beats being impossible. On its last waking date, a follow-up wakes and isn't canceled.
- An `any` whose branches have all failed is only unnecessary if each of them was.
- A delay counts calendar days, from the first time that its event happened since the snooze was set.
- An event has to have both happened and been logged since a snooze was set. It can't be dated in the future.
- If the server's clock is set back, a closing or an event with no `happened_at` still counts, as coming just after all that a snooze has heard. The snooze may not end until the clock is back at that time.
- A new snooze knows nothing that the one before it heard. Each counts as putting the follow-up off, even if it only mends a slip in the last.
- A sleeper isn't told of an event that an older release took for another account's. That event does count if a retraction or a correction has the snooze look through the log.
- If accounts that an older release kept apart have over 1,000 follow-ups waiting for the same thing, they all stay and still wake, but no new snooze may join them. Telling 10,000 of the largest holds up other writes for about 4 seconds.
- A kind of event is up to 64 lower-case letters, digits and underscores.
- A closed follow-up only reopens by a retraction. A retraction can't be undone, and a team's settings can't be changed.
- An event that takes a retracted one's place counts from when it happened, even if it was logged late, after the snooze would have woken without them both.
- A canceled follow-up is judged again on all else that it had heard, even the cancellation of one that has since come back. If it stays canceled, its reasons give the events that now count.
- A retraction changes nothing in a follow-up's history, not even the reasons there.
- What a person did about a mistaken event still counts. If they finished a follow-up that it woke, and that canceled another, the other stays canceled.
- A corrected sleeper catches up on the right account's events since its snooze was set, apart from retracted ones. Each counts from when it happened, even if it was logged late, after the snooze would have woken on that account.
- A snooze that was due before a correction has ended first, on the account that it had, even if the timer hadn't run yet.
- A corrected sleeper still hears of the follow-ups that it names, even one that an event on its old account cancels.
- A correction that ends a snooze leaves it waiting for nothing, so the quota of 1,000 doesn't refuse it.
- In a correction, a `title` or `account` that's null gets 400, as it does when adding a follow-up.
- An invitation that has ended gets the same 404 as one that never existed, and doesn't count toward its sender's quota.
- A lead can't remove themselves.
- The sign-up code is checked before the name and password, and one that isn't text counts as missing. It never appears in a reply, the log or the stored data.
- What was canceled for a member who has since been removed is on nobody's daily list.
- If over about 1,000 follow-ups come due at once, the rest end in the seconds that follow, or a minute or two for the largest team, with or without an outage. Teams take turns, so others' snoozes end meanwhile. A change to the team's own follow-ups or events may get 503 `still_waking`, and those yet to end count as open.
- Counting the room that's kept to end snoozes, memory is full at 70% for a new account, team, invitation, follow-up, snooze or event, and at 75% for other writes. Removing a member and logging in or out aren't refused for that room.
- Sizes: a name, title or account is 200 bytes, a note 2,000, a condition 50 parts, and a number of days 36,500.
- Quotas, past which a request gets 409: 20 teams for a founder, and 1,000 unused invitations for a lead. A team has 1,000 members, 10,000 open follow-ups, 1,000 of them waiting for the same thing, 500,000 in all, and a million each of events and snoozes.
