// One snooze: its condition, its last waking date, and what has happened since it was set.
import error
import time { Date }
import server/store
import ./calendar { Days, TeamTime, start_of }
import ./condition { Condition }
import ./forecast { Cause, Outcome, outcome_of }
import ./happening { Fact }
import ./meaning { has_come_true, has_objection, is_ruled_out, waits_on_canceled }

pub const max_parts = 50

pub type Snooze {
  pub readonly until: Condition,
  pub readonly wake_by: Date,
  pub readonly set_at: TeamTime,
  pub readonly facts: List<Fact>,
  pub readonly log_size: Int = 0,  // Its place in the log when it was set (happening.stet).
}
  // It knows of nothing from before it was set.
  claim every fact in @facts { @set_at <= fact.at }

pub Snooze is store.Row

pub table Refusal     | message: error.Sentence {
  last_date_has_begun | "wake_by must be after today"
  too_long            | "wake_by is past the team's longest snooze"
  too_many_parts      | "a condition may have at most 50 parts"
  empty_group         | "an all or an any needs at least one part"
  date_has_begun      | "a date in a condition must be after today"
}

pub fn Snooze.new(
  take until: Condition,
  wake_by: Date,
  now: TeamTime,
  longest: Days,
  log_size: Int,
) -> Snooze {
  claim if succeeds {
    result.until == until
      and result.set_at == now
      and result.log_size == log_size
      and result.facts.is_empty()
  }

  claim if succeeds {
    result.wake_by == wake_by and 1 <= wake_by.day_number() - now.day <= longest
  }

  // Each refusal is true to its word, so a snooze that has none of these faults is accepted.
  claim if fails refusal {
    match refusal {
      :last_date_has_begun => wake_by.day_number() <= now.day
      :too_long => wake_by.day_number() - now.day > longest
      :too_many_parts => until.parts().size > 50
      :empty_group => until.has_part(:all([])) or until.has_part(:any([]))
      :date_has_begun => any date: Date {
        until.has_part(:date(date)) and date.day_number() <= now.day
      }
    }
  }

  // A date that has already begun would satisfy it with something from before it was set.
  claim every date: Date {
    if succeeds and until.has_part(:date(date)) { now.day < date.day_number() }
  }

  days = wake_by.day_number() - now.day
  if days < 1 { fail Refusal.last_date_has_begun }
  if days > longest { fail Refusal.too_long }

  parts = until.parts()
  if parts.size > max_parts { fail Refusal.too_many_parts }
  for part in parts {
    if part is :all([]) | :any([]) { fail Refusal.empty_group }
    if part is :date(date) and date.day_number() <= now.day { fail Refusal.date_has_begun }
  }

  Snooze { until, wake_by, set_at: now, facts: [], log_size }
}

pub fn Snooze.has_terms_of(self, other: Snooze) -> Bool {
  @until == other.until
    and @wake_by == other.wake_by
    and @set_at == other.set_at
    and @log_size == other.log_size
}

// The events that it goes by, apart from any that have no number.
pub fn Snooze.event_numbers(self) -> List<Int> { @facts.filter_map(fact => fact.event_number()) }

// Keeps the first time that each thing happened since the snooze was set. Events can be logged out
// of order, so that needn't be the first that it hears of. Returns whether it kept this fact.
pub fn Snooze.hear(edit self, fact: Fact) -> Bool {
  claim if fact.at < @set_at { self == old self }
  claim if fact.at >= @set_at {
    any known in @facts { known.what == fact.what and known.at <= fact.at }
  }

  // It learns nothing but this fact, and forgets nothing but a later time of the same thing.
  claim every known in @facts { known == fact or (old @facts).has(known) }
  claim every known in old @facts {
    @facts.has(known) or (known.what == fact.what and fact.at < known.at)
  }

  claim result == (self != old self)
  claim @has_terms_of(old self)

  if fact.at < @set_at { return false }
  if @facts.any(known => known.what == fact.what and known.at <= fact.at) { return false }

  // The log can't tell it again of an event that has no number, should this one be retracted.
  @facts.retain(known => known.what != fact.what or known.event_number() is none)
  @facts.push(fact)
  true
}

// The time to give something that happens `now`. That's after the snooze was set, and after all
// that it has heard, even if the clock has been set back since.
pub fn Snooze.time_of_news(self, now: TeamTime) -> TeamTime {
  claim now <= result and @set_at <= result and every known in @facts { known.at <= result }
  claim if @set_at <= now and (every known in @facts { known.at <= now }) { result == now }

  latest = @facts.max_by(known => known.at)?.at else @set_at
  if latest <= now { now } else { TeamTime { ..latest, elapsed_ms: latest.elapsed_ms + 1 } }
}

// Carries on as if it had never heard the facts that are void, and had heard the `missed` events,
// which come from the log. It hears those and the rest again, in the order that they came.
pub fn Snooze.forget(edit self, is_void: pure fn(Fact) -> Bool, missed: [Fact]) {
  claim @has_terms_of(old self)

  // All that it then knows is a missed event, or something that it had heard and that isn't void.
  claim every known in @facts {
    (any fact in missed { is_same_news(known, fact) })
      or any fact in old @facts { not is_void(fact) and is_same_news(known, fact) }
  }

  // It leaves out none of those, apart from a missed event that's dated before it was set.
  claim every fact in old @facts {
    if not is_void(fact) { @knows_of(fact) }
  }

  claim every fact in missed {
    if fact.clock is not none or @set_at <= fact.at { @knows_of(fact) }
  }

  // The sort is stable, so an event stays ahead of the closings that came before the next event.
  news = missed + @facts.filter(known => not is_void(known))
  in_order = news.sorted_by(it => it.log_size)
  @facts.clear()
  for done, fact in in_order {
    invariant every i in 0..done {
      if in_order[i].clock is not none or @set_at <= in_order[i].at { @knows_of(in_order[i]) }
    }

    at = if fact.clock is some(now) { @time_of_news(now) } else { fact.at }
    _ = @hear(Fact { ..fact, at })
  }
}

// Whether `known` is `told`, at its own time or at one that's no earlier than the clock said.
spec fn is_same_news(known: Fact, told: Fact) -> Bool {
  known.what == told.what
    and known.log_size == told.log_size
    and if told.clock is some(now) { now <= known.at } else { known.at == told.at }
}

// Whether it knows of such a thing, and by the fact's own time if that was backdated.
spec fn Snooze.knows_of(self, fact: Fact) -> Bool {
  any known in @facts {
    known.what == fact.what and (fact.clock is not none or known.at <= fact.at)
  }
}

pub type Why = condition_met | condition_impossible | last_date | unnecessary

pub data Ending { why: Why, at: TeamTime, causes: List<Cause> }

// How the snooze ends if it hears nothing more. It wakes, unless that's `:unnecessary`.
pub fn Snooze.ending(self) -> Ending {
  claim result.at <= TeamTime { day: @wake_by.day_number(), elapsed_ms: 0 }

  // A promise is never dropped unless its owner wrote an `unless`, whose `cancel_if` has come true.
  claim if result.why is :unnecessary { has_objection(@until, @facts, result.at) }
  claim if result.why is :condition_impossible { waits_on_canceled(@until, @facts, result.at) }

  // No reason is something that it doesn't know of, such as an event that it has forgotten, or one
  // from before it was set.
  claim every fact: Fact {
    if result.causes.has(:fact(fact)) { @facts.has(fact) }
  }

  // Once its condition comes true it has woken, unless its last date came first, and it never wakes
  // for that reason any sooner.
  claim every now: TeamTime {
    if now <= TeamTime { day: @wake_by.day_number(), elapsed_ms: 0 } {
      has_come_true(@until, @facts, now) == (result.why is :condition_met and result.at <= now)
    }
  }

  // Before its last date, it never sleeps on once its condition is ruled out, or gives up any
  // sooner.
  claim every now: TeamTime {
    if now.day < @wake_by.day_number() {
      is_ruled_out(@until, @facts, now)
        == (result.why is :unnecessary | :condition_impossible and result.at <= now)
    }
  }

  claim if result.why is :last_date {
    result.at == TeamTime { day: @wake_by.day_number(), elapsed_ms: 0 }
  }

  deadline = start_of(@wake_by)
  at_deadline = Ending { why: :last_date, at: deadline, causes: [] }
  Outcome { verdict, at, causes } = outcome_of(@until, @facts) else return at_deadline
  match verdict {
    :met if at <= deadline => Ending { why: :condition_met, at, causes }
    :impossible if at <= deadline => Ending { why: :condition_impossible, at, causes }
    :unnecessary if at < deadline => Ending { why: :unnecessary, at, causes }
    else => at_deadline
  }
}
