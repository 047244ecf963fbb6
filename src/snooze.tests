import random
import ./condition { Delay, Kind, Unless }
import ./model { Instant, Watcher, draw_condition }

fn day(number: Int) -> Date { Date.from_day_number(number) }

fn at(number: Int, elapsed_ms: Size = 0) -> TeamTime { TeamTime { day: number, elapsed_ms } }

// It's set just after day 0 begins.
fn snooze(until: Condition, wake_by: Int = 9) -> Snooze {
  Snooze(until, day(wake_by), at(0, 5), 30, log_size: 0)
}

fn reply(when: TeamTime) -> Fact { Fact { what: :event("reply"), at: when } }

test "a snooze has to make sense when it's set" {
  expect snooze(:event("reply"), 0) fails :last_date_has_begun
  expect snooze(:event("reply"), 31) fails :too_long
  expect snooze(:event("reply"), 30).ending().at == at(30)
  expect snooze(:all([:event("reply"), :any([])])) fails :empty_group
  expect snooze(:delay(Delay { days: 3, after: :date(day(0)) })) fails :date_has_begun
  expect snooze(:any(List.filled(50, Condition.event("reply")))) fails :too_many_parts
  expect snooze(:any(List.filled(49, Condition.event("reply")))).ending().why == :last_date
}

test "an event from before the snooze doesn't count, and the first one since does" {
  var waiting = snooze(:event("reply"))
  _ = waiting.hear(reply(at(0, 4)))
  expect waiting.ending().why == :last_date
  for when in [at(2), at(0, 5), at(3), at(0, 4)] { _ = waiting.hear(reply(when)) }
  expect waiting.ending().at == at(0, 5)
}

fn numbered(kind: Kind, number: Int, when: TeamTime) -> Fact {
  Fact { what: :event(kind), at: when, log_size: number }
}

test "a snooze that forgets an event goes by the one that stands in for it" {
  var waiting = snooze(:delay(Delay { days: 3, after: :event("reply") }))
  _ = waiting.hear(numbered("reply", 1, at(1)))
  waiting.forget(fact => fact.log_size == 1, [numbered("reply", 2, at(2))])
  expect waiting.ending().at == at(5)
  waiting.forget(fact => fact.log_size == 2, [numbered("reply", 3, at(0, 4))])
  expect waiting.ending().why == :last_date
}

test "an event that has no number counts again, once an earlier one is forgotten" {
  var waiting = snooze(:delay(Delay { days: 3, after: :event("reply") }))
  _ = waiting.hear(reply(at(2)))
  _ = waiting.hear(numbered("reply", 1, at(1)))
  expect waiting.ending().at == at(4)
  waiting.forget(fact => fact.log_size == 1, [])
  expect waiting.ending().at == at(5)
}

test "a stand-in keeps its place among the news, even if the clock was set back" {
  (number, why) = each((2, Why.condition_met), (4, Why.unnecessary))
  var waiting = snooze(:unless(Unless { wait_for: :event("paid"), cancel_if: :event("reply") }))
  _ = waiting.hear(Fact { ..numbered("paid", 1, at(1)), clock: at(1) })
  _ = waiting.hear(Fact { ..numbered("reply", 3, at(2)), clock: at(2) })

  // It was logged before the reply with a later time, or after it with an earlier one.
  when = if number == 2 { at(3) } else { at(0, 1) }
  waiting.forget(fact => fact.log_size == 1, [
    Fact { ..numbered("paid", number, when), clock: when },
  ])
  expect waiting.ending().why == why
}

const names: List<Text> = ["a", "b", "c"]

// Ten days, each with its start and up to two happenings. A follow-up only closes once.
fn draw_days(edit rng: random.Rng) -> List<(TeamTime, Instant)> {
  var instants = List<(TeamTime, Instant)>(), closed = Set<Text>()
  for number in 0..10 {
    if number > 0 { instants.push((at(number), Instant { day: number })) }
    for i in 0..rng.below(3) {
      var instant = Instant { day: number }
      name = names[rng.below(3)]
      match rng.below(4) {
        0 => if closed.add(name) { instant.done.push(name) }
        1 => if closed.add(name) { instant.canceled.push(name) }
        else => instant.events.push(name)
      }

      instants.push((at(number, 10 + i), instant))
    }
  }

  instants
}

fn ending_by_model(until: Condition, wake_by: Int, days: [(TeamTime, Instant)]) -> (Why, TeamTime) {
  var watcher = Watcher {}
  for (now, instant) in days {
    match watcher.look(until, instant) {
      :came_true(_) => return (:condition_met, now)
      :never_can => return (:condition_impossible, now)
      _ if instant.day == wake_by => return (:last_date, now)
      :not_needed => return (:unnecessary, now)
      :waiting => {}
    }
  }

  panic("the days go past every last date")
}

test "a snooze ends as the model does, and what happens later doesn't change that" {
  for seed in 0..5_000 {
    var rng = random.new(u64(seed))
    (until, wake_by, days) =
      (draw_condition(edit rng, 3, 0, names), 1 + rng.below(9), draw_days(edit rng))
    (why, when) = ending_by_model(until, wake_by, days)
    var waiting = snooze(until, wake_by)
    for (now, instant) in days {
      for kind in instant.events { _ = waiting.hear(Fact { what: :event(kind), at: now }) }
      for id in instant.done { _ = waiting.hear(Fact { what: :done(id), at: now }) }
      for id in instant.canceled { _ = waiting.hear(Fact { what: :canceled(id), at: now }) }
      ending = waiting.ending()
      if now < when {
        expect now < ending.at
      } else {
        expect (ending.why, ending.at) == (why, when)
      }
    }
  }
}
