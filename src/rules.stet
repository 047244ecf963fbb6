// The rules that every change has to pass, whichever route or timer made it. If one is broken,
// nothing is saved. Those with a message are refusals, and the rest are there to catch a bug.
import server/private_rows { Private }
import server/saved_state { Tx }
import ./follow_up { FollowUp }
import ./state { State }

pub fn guard_teams(before: State, after: State, edit tx: Tx) {
  State { teams, seats, invitations, .. } = after

  tx.guard_rule(
    "a team's settings are fixed, since its snoozes rely on its time zone",
    teams.all_old_rows(before.teams, _ => false),
  )

  tx.guard_rule(
    "a member founds at most 20 teams",
    teams.count_by(it => it.founder, tx.user_id) <= 20,
    message: "You have founded too many teams.",
  )

  tx.guard_rule(
    "a team has a lead",
    seats.all_changes(before.seats, ((team, _), _, _) => seats.count_by(it => it.leads, team) > 0),
    message: "A team needs a lead.",
  )

  tx.guard_rule(
    "a team has at most 1,000 members",
    seats.all_changes(before.seats, ((team, _), _, _) => seats.count_under(team) <= 1_000),
    message: "The team has too many members.",
  )

  tx.guard_rule(
    "a lead has at most 1,000 unused invitations to a team",
    invitations.all_new_values(
      before.invitations,
      row => (row.team, row.invited_by),
      sender => invitations.count_by(it => it.sender, sender) <= 1_000,
    ),
    message: "You have too many unused invitations.",
  )
}

// `open` looks inside any team's row.
pub fn guard_follow_ups(
  before: State,
  after: State,
  edit tx: Tx,
  open: fn(Private<FollowUp>) -> FollowUp,
) {
  State { follow_ups, seats, .. } = after

  closing_is_final = follow_ups.all_changes(before.follow_ups, (_, old_row, new_row) => {
    new_row is not none and not (old_row is some(stored) and not open(stored).is_open())
  })

  tx.guard_rule("a follow-up is never removed, or changed once it's closed", closing_is_final)

  given_to_members = follow_ups.all_changes(before.follow_ups, ((team, _), _, new_row) => {
    item = open(new_row else return true)
    not item.is_open() or seats.has((team, item.owner))
  })

  none_left_behind = seats.all_changes(before.seats, (seat, _, _) => {
    seats.has(seat) or follow_ups.count_by(it => it.owner, seat) == 0
  })

  tx.guard_rule(
    "an open follow-up belongs to someone in the team",
    given_to_members and none_left_behind,
  )

  within_quota = follow_ups.all_new_values(
    before.follow_ups,
    row => row.owner,
    team => {
      follow_ups.count_by(it => it.open, team) <= 10_000 and follow_ups.count_under(team) <= 500_000
    },
  )
  tx.guard_rule(
    "a team has at most 10,000 open follow-ups, and 500,000 in all",
    within_quota,
    message: "The team has too many follow-ups.",
  )
}
