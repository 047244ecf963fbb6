// Works out how and when a condition settles, if nothing happens beyond the facts known so far.
// That may be in the past or the future, so nothing here needs the time of day, and a server that
// was down reaches the same answer as one that wasn't.
import time { Date }
import ./calendar { Days, TeamTime }
import ./condition { Condition }
import ./happening { Fact, Happening }
import ./meaning { has_come_true, has_objection, is_ruled_out, waits_on_canceled }

pub type Verdict =
  | met
  | impossible   // It needs a follow-up that was canceled.
  | unnecessary  // An `unless` ruled it out.

pub type Cause =
  | date(Date)
  | fact(Fact)
  | delay(Days)
  | without(Condition)  // This `cancel_if` hadn't come true.

pub data Outcome { verdict: Verdict, at: TeamTime, causes: List<Cause> }

spec fn is_settled(outcome: Outcome?, verdict: Verdict, now: TeamTime) -> Bool {
  outcome is some(settled) and settled.verdict == verdict and settled.at <= now
}

spec fn is_met(outcome: Outcome?, now: TeamTime) -> Bool { is_settled(outcome, :met, now) }

spec fn has_failed(outcome: Outcome?, now: TeamTime) -> Bool {
  is_settled(outcome, :impossible, now) or is_settled(outcome, :unnecessary, now)
}

// Whether a group's outcome is one that a part has reached by then, and has only its parts' causes.
spec fn comes_from(outcome: Outcome, parts: [Outcome?]) -> Bool {
  (any part in parts { is_settled(part, outcome.verdict, outcome.at) })
    and every cause in outcome.causes {
      any part in parts { has_cause(part, cause) }
    }
}

spec fn has_cause(outcome: Outcome?, cause: Cause) -> Bool {
  outcome is some(settled) and settled.causes.has(cause)
}

// Returns none if it can't settle until something else happens.
pub fn outcome_of(condition: Condition, facts: [Fact]) -> Outcome? {
  // It's met from just the time at which the whole condition comes true.
  claim every now: TeamTime { is_met(result, now) == has_come_true(condition, facts, now) }

  // It has failed from just the time at which the whole condition is ruled out.
  claim every now: TeamTime {
    has_failed(result, now) == is_ruled_out(condition, facts, now)
  }

  // It only fails once something has happened to make it fail.
  claim every now: TeamTime {
    if is_settled(result, :unnecessary, now) { has_objection(condition, facts, now) }
  }

  claim every now: TeamTime {
    if is_settled(result, :impossible, now) { waits_on_canceled(condition, facts, now) }
  }

  // It never gives as a reason something that it wasn't told of.
  claim every fact: Fact {
    if has_cause(result, :fact(fact)) { facts.has(fact) }
  }

  match condition {
    :date(date) => Outcome { verdict: :met, at: calendar.start_of(date), causes: [:date(date)] }
    :event(kind) => from_fact(facts, :event(kind), :met)
    :done(id) => from_fact(facts, :done(id), :met) else from_fact(facts, :canceled(id), :impossible)
    :delay(delay) => delayed(try outcome_of(delay.after, facts), delay.days)
    :all(group) => all_of(group.map(part => outcome_of(part, facts)))
    :any(group) => any_of(group.map(part => outcome_of(part, facts)))
    :unless(unless) => {
      unless_first(
        outcome_of(unless.wait_for, facts),
        outcome_of(unless.cancel_if, facts),
        unless.cancel_if,
      )
    }
  }
}

fn from_fact(facts: [Fact], what: Happening, verdict: Verdict) -> Outcome? {
  fact = try facts.filter(known => known.what == what).min_by(known => known.at)
  Outcome { verdict, at: fact.at, causes: [:fact(fact)] }
}

fn delayed(outcome: Outcome, days: Days) -> Outcome {
  claim every now: TeamTime {
    is_met(result, now) == (outcome.verdict is :met and outcome.at.day + days <= now.day)
  }

  if outcome.verdict is not :met { return outcome }
  Outcome {
    verdict: :met,
    at: outcome.at.days_later(days),
    causes: outcome.causes + [:delay(days)],
  }
}

// Fails with the first part that fails, and otherwise is met with the last.
fn all_of(parts: [Outcome?]) -> Outcome? {
  claim every now: TeamTime {
    if not parts.is_empty() {
      is_met(result, now) == every part in parts { is_met(part, now) }
    }
  }

  claim if result is some(outcome) { comes_from(outcome, parts) }

  // When it's met, none of its parts' reasons is left out.
  claim every part in parts {
    every cause: Cause {
      if result?.verdict == :met and has_cause(part, cause) { has_cause(result, cause) }
    }
  }

  // It has failed as soon as any part has.
  claim every now: TeamTime {
    has_failed(result, now) == any part in parts { has_failed(part, now) }
  }

  settled = parts.filter_map(part => part)
  if first_of(earliest(settled, :impossible), earliest(settled, :unnecessary)) is some(failure) {
    return failure
  }

  if parts.has(none) { none } else { together(settled, :met) }
}

// Is met with the first part that's met, and otherwise fails with the last.
fn any_of(parts: [Outcome?]) -> Outcome? {
  claim every now: TeamTime {
    is_met(result, now) == any part in parts { is_met(part, now) }
  }

  claim if result is some(outcome) { comes_from(outcome, parts) }

  // It has failed once every part has, and is only unnecessary if each of them was.
  claim every now: TeamTime {
    if not parts.is_empty() {
      has_failed(result, now) == (every part in parts { has_failed(part, now) })
        and is_settled(result, :unnecessary, now)
          == every part in parts { is_settled(part, :unnecessary, now) }
    }
  }

  settled = parts.filter_map(part => part)
  if earliest(settled, :met) is some(first) { return first }
  if parts.has(none) { return none }
  is_unnecessary = settled.all(part => part.verdict is :unnecessary)
  together(settled, if is_unnecessary { :unnecessary } else { :impossible })
}

fn unless_first(wanted: Outcome?, objection: Outcome?, cancel_if: Condition) -> Outcome? {
  claim every now: TeamTime {
    is_met(result, now)
      == (is_met(wanted, now)
        and not (wanted is some(met)
          and objection is some(other)
          and other.verdict is :met
          and other.at < met.at))
  }

  // If `cancel_if` comes true before the wait has settled, the wait is unnecessary from then.
  claim if objection is some(other) and other.verdict is :met {
    (wanted is some(first) and first.at <= other.at) or is_settled(result, :unnecessary, other.at)
  }

  claim every now: TeamTime {
    has_failed(result, now)
      == (has_failed(wanted, now)
        or (objection is some(other) and is_met(objection, now) and not is_met(wanted, other.at)))
  }

  ruled_out: Outcome? = if objection is some(raised) and raised.verdict is :met {
    Outcome { ..raised, verdict: :unnecessary }
  } else {
    none
  }

  var outcome = try first_of(wanted, ruled_out)
  if outcome.verdict is :met { outcome.causes.push(:without(cancel_if)) }
  outcome
}

// In a tie, coming true beats being unnecessary. That in turn beats being impossible, or else a
// reply that rules out both a follow-up and the one it waits on would wake the first of them.
table rank(verdict: Verdict) -> Int {
  :met         => 0
  :unnecessary => 1
  :impossible  => 2
}

fn first_of(left: Outcome?, right: Outcome?) -> Outcome? {
  one = left else return right
  other = right else return left
  if (other.at, rank(other.verdict)) < (one.at, rank(one.verdict)) { other } else { one }
}

fn earliest(outcomes: [Outcome], verdict: Verdict) -> Outcome? {
  outcomes.filter(outcome => outcome.verdict == verdict).min_by(outcome => outcome.at)
}

fn together(outcomes: [Outcome], verdict: Verdict) -> Outcome? {
  last = try outcomes.max_by(outcome => outcome.at)
  Outcome { verdict, at: last.at, causes: outcomes.flat_map(outcome => outcome.causes) }
}
