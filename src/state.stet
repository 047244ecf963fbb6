// The stored data. Every change to it has to pass the rules in rules.stet.
import unicode
import server/private_rows { Private }
import server/saved_state { Tx }
import server/store
import ./customer { account_key }
import ./follow_up { FollowUp, Grounds, PastSnooze }
import ./happening { Event }
import ./room
import ./rules
import ./calendar { Days, ZoneName }

pub type Name = Text
  where it.size <= 200 and not unicode.trim(it).is_empty(), "must be 1 to 200 bytes, and not blank"

pub data Team { name: Name, time_zone: ZoneName, longest_snooze_days: Days, founder: Text }
pub data TeamIndexes { founder: store.Index<Text> }

pub TeamIndexes is store.Indexes<Text, Private<Team>> {
  fn add_keys(edit self, _id: Text, stored: Private<Team>) {
    @founder.add(stored.read_for_index(@founder).founder)
  }
}

pub type Role = manager | lead

// A member's place in a team.
pub data Seat { name: Text, role: Role }

pub data SeatIndexes {
  member: store.Index<Text>,
  leads: store.Index<Text>,  // by team
}

pub SeatIndexes is store.Indexes<(Text, Text), Private<Seat>> {
  fn add_keys(edit self, key: (Text, Text), stored: Private<Seat>) {
    (team, member) = key
    @member.add(member)
    if stored.read_for_index(@leads).role is :lead { @leads.add(team) }
  }
}

// An unused code for joining a team. It's kept under the code's hash, and only works during the
// team's `round` of invitations that it was made in.
pub data Invitation { team: Text, role: Role, invited_by: Text, expires_at: Moment, round: Int = 0 }
pub data InvitationIndexes { sender: store.Index<(Text, Int, Text)>, expiry: store.Due }

pub InvitationIndexes is store.Indexes<Text, Invitation> {
  fn add_keys(edit self, _hash: Text, invitation: Invitation) {
    @sender.add((invitation.team, invitation.round, invitation.invited_by))
    @expiry.add(invitation.expires_at)
  }
}

// Each key begins with the team, and ends with the event's number.
pub data EventIndexes {
  account: store.Index<(Text, Text, Int)>,
  retracted: store.Index<(Text, Int)>,
}

pub EventIndexes is store.Indexes<(Text, Text), Private<Event>> {
  fn add_keys(edit self, key: (Text, Text), stored: Private<Event>) {
    event = stored.read_for_index(@account)
    @account.add((key.0, account_key(event.account), event.number))
    if event.retraction is not none { @retracted.add_unique((key.0, event.number)) }
  }
}

// Each key begins with the team, apart from those of `due` and `bytes_to_end`.
pub data FollowUpIndexes {
  // Of those that are open.
  open: store.Index<Text>,
  owner: store.Index<(Text, Text)>,
  times_snoozed: store.Index<(Text, Int)>,

  // When each sleeper ends. An index is only searched from the start of its key, so each reader
  // needs that time in an order of its own.
  ends_at: store.Index<(Text, Moment)>,              // By team, to end its snoozes in order.
  owner_ends_at: store.Index<(Text, Text, Moment)>,  // By owner, to count a daily list's `overdue`.
  due: store.Index<(Moment, Text)>,                  // Across teams, for the timer and /healthz.

  // What each sleeper waits for, and the room that it needs.
  awaited_event: store.Index<(Text, Text, Text)>,
  awaited_follow_up: store.Index<(Text, Text)>,
  bytes_to_end: store.Index<Bool>,  // By whether it waits on another follow-up.

  // The two halves of each owner's daily list.
  awake_since: store.Index<(Text, Text, Moment)>,
  unnecessary_since: store.Index<(Text, Text, Moment)>,
}

pub FollowUpIndexes is store.Indexes<(Text, Text), Private<FollowUp>> {
  fn add_keys(edit self, key: (Text, Text), stored: Private<FollowUp>) {
    team = key.0
    item = stored.read_for_index(@open)
    if item.is_open() {
      @open.add(team)
      @owner.add((team, item.owner))
      @times_snoozed.add((team, item.times_snoozed))
    }

    match item.status {
      :asleep(sleep) => {
        @ends_at.add((team, sleep.ends_at))
        @owner_ends_at.add((team, item.owner, sleep.ends_at))
        @due.add((sleep.ends_at, team))
        account = account_key(item.account)
        parts = sleep.snooze.until.parts()
        @bytes_to_end.add_amount(parts.any(part => part is :done(_)), room.bytes_to_end(parts))
        for part in parts {
          if part is :event(kind) { @awaited_event.add((team, account, kind)) }
          if part is :done(other) { @awaited_follow_up.add((team, other)) }
        }
      }
      :awake(change) => @awake_since.add((team, item.owner, change.at))
      :canceled(change) => if change.reason is :snooze_ended(_) {
        @unnecessary_since.add((team, item.owner, change.at))
      }
      :done(_) => {}
    }
  }
}

pub data GroundsIndexes { event: store.Index<(Text, Int)> }  // by team and number

pub GroundsIndexes is store.Indexes<(Text, Text), Private<Grounds>> {
  fn add_keys(edit self, key: (Text, Text), stored: Private<Grounds>) {
    for number in stored.read_for_index(@event).snooze.event_numbers() {
      @event.add((key.0, number))
    }
  }
}

// Each `Private` row is owned by its team, whose id begins its key.
pub type State {
  pub teams: store.Table<Text, Private<Team>, store.InMemory, TeamIndexes> = store.Table(),
  pub seats: store.Table<(Text, Text), Private<Seat>, store.InMemory, SeatIndexes> = store.Table(),
  pub invitations: store.Table<Text, Invitation, store.InMemory, InvitationIndexes> = store.Table(),
  pub follow_ups: store.Table<(Text, Text), Private<FollowUp>, store.InMemory, FollowUpIndexes> =
    store.Table(),
  pub events: store.Table<(Text, Text), Private<Event>, store.InMemory, EventIndexes> =
    store.Table(),

  // By team, follow-up and the snooze's number.
  pub past_snoozes: store.Table<(Text, Text, Int), Private<PastSnooze>> = store.Table(),

  // By team and follow-up, for those that the service canceled after they heard a numbered event.
  pub grounds: store.Table<(Text, Text), Private<Grounds>, store.InMemory, GroundsIndexes> =
    store.Table(),

  // By team. Each removal of a member begins a new round of invitations, which ends the earlier
  // ones. There may be a million of those, which is too many to remove in one change.
  pub rounds: store.Table<Text, Int> = store.Table(),
}

pub State is store.Tables

pub fn State.round(self, team: Str) -> Int { @rounds.get(team) else 0 }

// No event is ever removed, so this is also the number of the team's latest.
pub fn State.log_size(self, team: Str) -> Int { @events.count_under(team) }

pub const database = saved_state.Database<State>.new()

pub State is saved_state.Stored {
  keeps_members = true

  fn rules(before: State, after: State, edit tx: Tx) {
    // A new table won't compile until it's listed here.
    State { teams, seats, invitations, follow_ups, events, past_snoozes, grounds: _, rounds } =
      after

    // A rule that's proved of every route has to be in this function.
    history_is_fixed = past_snoozes.all_old_rows(before.past_snoozes, _ => false)
    kept_history = tx.keeps_rule("a snooze's ending is never changed or removed", history_is_fixed)
    proved require kept_history

    // Its snoozes rely on its time zone.
    settings_are_fixed = teams.all_old_rows(before.teams, _ => false)
    kept_settings = tx.keeps_rule("a team's settings are fixed", settings_are_fixed)
    proved require kept_settings

    log_is_fixed = events.all_changes(before.events, (_, old_row, new_row) => {
      earlier = old_row else return true
      stored = new_row else return false
      rules.is_only_retracted(open(earlier), open(stored))
    })

    kept_log = tx.keeps_rule(
      "an event is never removed, and only changes by being retracted, once",
      log_is_fixed,
    )
    proved require kept_log

    terms_are_fixed = follow_ups.all_changes(before.follow_ups, (_, old_row, new_row) => {
      earlier = old_row else return true
      stored = new_row else return false
      rules.keeps_its_snooze(open(earlier), open(stored))
    })

    kept_terms =
      tx.keeps_rule("a snooze is never rewritten, or resumed once it ends", terms_are_fixed)
    proved require kept_terms

    // Together, the next four keep anyone from joining by an invitation made before a removal.
    dated_fairly = invitations.all_changes(before.invitations, (_, old_row, new_row) => {
      made = new_row else return true
      old_row is none and made.round == before.round(made.team)
    })

    kept_dating =
      tx.keeps_rule("an invitation stays in the round that it was made in", dated_fairly)
    proved require kept_dating

    removal_ends_round = seats.all_changes(before.seats, ((team, _), _, new_row) => {
      new_row is not none or after.round(team) > before.round(team)
    })

    kept_removal = tx.keeps_rule("removing a member ends the team's round", removal_ends_round)
    proved require kept_removal

    rounds_advance =
      rounds.all_changes(before.rounds, (team, _, _) => after.round(team) >= before.round(team))
    kept_rounds = tx.keeps_rule("a round that has ended never comes back", rounds_advance)
    proved require kept_rounds

    joined_fairly = seats.all_changes(before.seats, ((team, _), old_row, _) => {
      if old_row is not none or not before.teams.has(team) { return true }
      used_none = invitations.all_old_rows(before.invitations, used => {
        used.team != team or used.round != before.round(team)
      })

      not used_none
    })

    kept_joining =
      tx.keeps_rule("joining a team uses up an invitation from its current round", joined_fairly)
    proved require kept_joining

    rules.guard_teams(before, after, edit tx)
    rules.guard_follow_ups(before, after, edit tx, stored => open(stored))
    rules.guard_retractions(
      before,
      after,
      edit tx,
      stored => open(stored),
      stored => open(stored),
      stored => open(stored),
    )
    rules.guard_corrections(before, after, edit tx, stored => open(stored))
    rules.guard_sleepers(before, after, edit tx, stored => open(stored), stored => open(stored))
  }
}

// Looks inside any team's row. A claim in main.stet keeps this for the rules.
fn open<T>(stored: Private<T>) -> read T {
  stored.read(private_rows.read_as(stored.owner)) else panic("an owner can read its row")
}

// The rule on snoozes, for the claims of the functions that edit follow-ups.
pub spec fn State.keeps_snoozes_of(self, before: State) -> Bool {
  every key: (Text, Text) {
    if before.follow_ups.row(key) is some(earlier) {
      @follow_ups.row(key) is some(stored) and rules.keeps_its_snooze(open(earlier), open(stored))
    }
  }
}

// The same for the rule on the history.
pub spec fn State.keeps_history_of(self, before: State) -> Bool {
  every key: (Text, Text, Int) {
    if before.past_snoozes.row(key) is some(earlier) {
      @past_snoozes.row(key) is some(stored) and identical(stored, earlier)
    }
  }
}
