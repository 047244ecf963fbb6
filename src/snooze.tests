import random
import ./condition { Delay, Unless }
import ./model { Instant, Watcher, draw_condition }

fn day(number: Int) -> Date { Date.from_day_number(number) }

fn at(number: Int, elapsed_ms: Size = 0) -> TeamTime { TeamTime { day: number, elapsed_ms } }

// It's set just after day 0 begins.
fn snooze(until: Condition, wake_by: Int = 9) -> Snooze {
  Snooze(until, day(wake_by), at(0, 5), 30)
}

fn reply(when: TeamTime) -> Fact { Fact { what: :event("reply"), at: when } }

test "a snooze has to make sense when it's set" {
  expect snooze(:event("reply"), 0) fails :last_date_has_begun
  expect snooze(:event("reply"), 31) fails :too_long
  expect snooze(:event("reply"), 30).ending().at == at(30)
  expect snooze(:all([:event("reply"), :any([])])) fails :empty_group
  expect snooze(:delay(Delay { days: 3, after: :date(day(0)) })) fails :date_has_begun
  expect snooze(:any(List.filled(50, Condition.event("reply")))) fails :too_many_parts
  expect snooze(:any(List.filled(49, Condition.event("reply")))).ending().why == :last_date
}

test "an event from before the snooze doesn't count, and the first one since does" {
  var waiting = snooze(:event("reply"))
  _ = waiting.hear(reply(at(0, 4)))
  expect waiting.ending().why == :last_date
  for when in [at(2), at(0, 5), at(3), at(0, 4)] { _ = waiting.hear(reply(when)) }
  expect waiting.ending().at == at(0, 5)
}

const names: List<Text> = ["a", "b", "c"]

// Ten days, each with its start and up to two happenings. A follow-up only closes once.
fn draw_days(edit rng: random.Rng) -> List<(TeamTime, Instant)> {
  var instants = List<(TeamTime, Instant)>(), closed = Set<Text>()
  for number in 0..10 {
    if number > 0 { instants.push((at(number), Instant { day: number })) }
    for i in 0..rng.below(3) {
      var instant = Instant { day: number }
      name = names[rng.below(3)]
      match rng.below(4) {
        0 => if closed.add(name) { instant.done.push(name) }
        1 => if closed.add(name) { instant.canceled.push(name) }
        else => instant.events.push(name)
      }

      instants.push((at(number, 10 + i), instant))
    }
  }

  instants
}

fn ending_by_model(until: Condition, wake_by: Int, days: [(TeamTime, Instant)]) -> (Why, TeamTime) {
  var watcher = Watcher {}
  for (now, instant) in days {
    match watcher.look(until, instant) {
      :came_true(_) => return (:condition_met, now)
      :never_can => return (:condition_impossible, now)
      _ if instant.day == wake_by => return (:last_date, now)
      :not_needed => return (:unnecessary, now)
      :waiting => {}
    }
  }

  panic("the days go past every last date")
}

test "a snooze ends as the model does, and what happens later doesn't change that" {
  for seed in 0..5_000 {
    var rng = random.new(u64(seed))
    (until, wake_by, days) =
      (draw_condition(edit rng, 3, 0, names), 1 + rng.below(9), draw_days(edit rng))
    (why, when) = ending_by_model(until, wake_by, days)
    var waiting = snooze(until, wake_by)
    for (now, instant) in days {
      for kind in instant.events { _ = waiting.hear(Fact { what: :event(kind), at: now }) }
      for id in instant.done { _ = waiting.hear(Fact { what: :done(id), at: now }) }
      for id in instant.canceled { _ = waiting.hear(Fact { what: :canceled(id), at: now }) }
      ending = waiting.ending()
      if now < when {
        expect now < ending.at
      } else {
        expect (ending.why, ending.at) == (why, when)
      }
    }
  }
}
