// What a condition means, for claims. None of this runs. It asks whether a condition has come true
// by a given time, where forecast.stet works out when it will, and the two share no code.
import ./calendar { TeamTime }
import ./condition { Condition }
import ./happening { Fact, Happening }

pub spec fn has_happened(what: Happening, facts: [Fact], by: TeamTime) -> Bool {
  any fact in facts { fact.what == what and fact.at <= by }
}

// This is README.md's table of conditions.
pub spec fn has_come_true(condition: Condition, facts: [Fact], now: TeamTime) -> Bool {
  match condition {
    :date(date) => date.day_number() <= now.day
    :event(kind) => has_happened(:event(kind), facts, now)
    :done(id) => has_happened(:done(id), facts, now)
    :delay(delay) => any then: TeamTime {
      then.day + delay.days <= now.day and has_come_true(delay.after, facts, then)
    }
    :all(group) => not group.is_empty() and every part in group { has_come_true(part, facts, now) }
    :any(group) => any part in group { has_come_true(part, facts, now) }
    :unless(unless) => has_come_true(unless.wait_for, facts, now) and every then: TeamTime {
      if has_come_true(unless.cancel_if, facts, then) {
        has_come_true(unless.wait_for, facts, then)
      }
    }
  }
}

// Whether it has become unnecessary or impossible, as README.md says below that table.
pub spec fn is_ruled_out(condition: Condition, facts: [Fact], now: TeamTime) -> Bool {
  match condition {
    :date(_) | :event(_) => false
    :done(id) => has_happened(:canceled(id), facts, now)
      and every fact in facts { fact.what != :done(id) }
    :delay(delay) => is_ruled_out(delay.after, facts, now)
    :all(group) => any part in group { is_ruled_out(part, facts, now) }
    :any(group) => not group.is_empty() and every part in group { is_ruled_out(part, facts, now) }
    :unless(unless) => is_ruled_out(unless.wait_for, facts, now) or any then: TeamTime {
      then <= now
        and has_come_true(unless.cancel_if, facts, then)
        and not has_come_true(unless.wait_for, facts, then)
    }
  }
}

// Whether it has an `unless` whose `cancel_if` has come true.
pub spec fn has_objection(condition: Condition, facts: [Fact], now: TeamTime) -> Bool {
  match condition {
    :date(_) | :event(_) | :done(_) => false
    :delay(delay) => has_objection(delay.after, facts, now)
    :all(group) | :any(group) => any part in group { has_objection(part, facts, now) }
    :unless(unless) =>
      has_come_true(unless.cancel_if, facts, now) or has_objection(unless.wait_for, facts, now)
  }
}

// Whether it waits for a follow-up that has been canceled.
pub spec fn waits_on_canceled(condition: Condition, facts: [Fact], now: TeamTime) -> Bool {
  match condition {
    :date(_) | :event(_) => false
    :done(id) => has_happened(:canceled(id), facts, now)
    :delay(delay) => waits_on_canceled(delay.after, facts, now)
    :all(group) | :any(group) => any part in group { waits_on_canceled(part, facts, now) }
    :unless(unless) => waits_on_canceled(unless.wait_for, facts, now)
  }
}
