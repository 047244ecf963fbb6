import ./condition { Delay, Kind, Unless }

fn dawn(day: Int) -> TeamTime { TeamTime { day, elapsed_ms: 0 } }

fn noon(day: Int) -> TeamTime { TeamTime { day, elapsed_ms: 12h.ms() } }

fn on(day: Int) -> Condition { :date(Date.from_day_number(day)) }

fn unless_reply(wait_for: Condition) -> Condition {
  :unless(Unless { wait_for, cancel_if: :event("reply") })
}

fn event(kind: Kind, day: Int) -> Fact { Fact { what: :event(kind), at: noon(day) } }

fn settles(condition: Condition, facts: [Fact]) -> (Verdict, TeamTime)? {
  outcome_of(condition, facts).map(outcome => (outcome.verdict, outcome.at))
}

test "three days after the sample arrives" {
  condition = Condition.delay(Delay { days: 3, after: :event("sample") })
  expect settles(condition, [event("reply", 1)]) is none
  expect settles(condition, [event("sample", 2)]) == (:met, dawn(5))
}

test "the first time that an event happened counts, whatever order the facts are in" {
  expect settles(:event("reply"), [event("reply", 3), event("reply", 2)]) == (:met, noon(2))
}

test "on Friday if the customer stays quiet" {
  condition = unless_reply(on(5))
  expect settles(condition, []) == (:met, dawn(5))
  expect settles(condition, [event("reply", 4)]) == (:unnecessary, noon(4))
  expect settles(condition, [event("reply", 5)]) == (:met, dawn(5))
}

test "waking wins a tie with canceling" {
  expect settles(unless_reply(:event("reply")), [event("reply", 1)]) == (:met, noon(1))
}

test "an unless rules out a whole all, but only its own branch of an any" {
  group: List<Condition> = [unless_reply(on(5)), on(9)]
  expect settles(:all(group), []) == (:met, dawn(9))
  expect settles(:any(group), []) == (:met, dawn(5))
  expect settles(:all(group), [event("reply", 1)]) == (:unnecessary, noon(1))
  expect settles(:any(group), [event("reply", 1)]) == (:met, dawn(9))
}

test "a canceled follow-up makes a wait impossible, and never unnecessary" {
  facts = [Fact { what: :canceled("quote"), at: noon(1) }]
  expect settles(:all([:done("quote"), on(9)]), facts) == (:impossible, noon(1))
  expect settles(:any([:done("quote"), :event("reply")]), facts) is none
  expect settles(:unless(Unless { wait_for: on(5), cancel_if: :done("quote") }), facts)
    == (:met, dawn(5))
}
