# Notes

## Open questions
- **What if a follow-up that another waits for is canceled?** The spec doesn't say whether that makes the waiting one unnecessary. If its condition can no longer come true, it wakes at once and says why, since a promise shouldn't vanish unless its own `unless` said so.
- **Does a reply cancel a follow-up that has already woken?** No. "Friday unless they reply" wakes as Friday begins, and its snooze is then over, even if a reply from Thursday is logged later.
- **How far off may a last waking date be?** The year 9999 is as good as forever, so each team has a longest snooze, which is 365 days unless its founder chooses another.

## Rules that must always hold
1. Nothing sleeps past its last waking date.
2. Follow-ups never wait on one another in a circle.
3. A snooze wakes at most once.
4. What happened before I set a snooze never satisfies it.
5. A follow-up wakes when its condition comes true, and is only canceled for me if my own `unless` said so.
6. Every open follow-up belongs to someone in the team, and is on their daily list while it's awake.
7. Nobody outside my team sees or changes its work.
