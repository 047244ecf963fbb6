import server/scenarios { kill, start }
import ./clients { new_team, refusal, sign_up }
import ./conditions { all, any, done, unless }
import ./main { with_server }

with scenarios

test "a follow-up starts awake, and closes once" {
  with_server(() => {
    team = new_team()
    (call, quote) = (team.add("Call"), team.add("Quote"))
    expect team.status(call) == "awake"
    expect team.act(call, "done").text_at("reasons.0") == "Done by bob."
    expect team.act(call, "cancel").text_at("error") == "closed"
    expect team.act(quote, "cancel").text_at("status") == "canceled"

    finished = team.lead.get("{team.path}/follow-ups?status=done&owner={team.manager_id}")
    expect clients.ids(finished) == [call]
  })
}

test "only its owner or a lead changes a follow-up" {
  with_server(() => {
    team = new_team()
    id = team.lead.post("{team.path}/follow-ups", `{"title":"Call","account":"Acme"}`).text_at("id")
    (owner, to_manager) =
      ("{team.path}/follow-ups/{id}/owner", json.object().put("owner", team.manager_id).finish())
    expect team.act(id, "done").status() == 403
    expect team.manager.put(owner, to_manager).status() == 403
    expect team.lead.put(owner, `{"owner":"a stranger"}`).text_at("error") == "not_a_member"
    expect team.lead.put(owner, to_manager).status() == 200
    expect team.act(id, "done").status() == 200
  })
}

test "follow-ups are listed by owner, and move with it" {
  with_server(() => {
    team = new_team()
    (call, quote) = (team.add("Call"), team.add("Quote"))
    _ = team.manager.put(
      "{team.path}/follow-ups/{quote}/owner",
      json.object().put("owner", team.lead_id).finish(),
    )
    expect clients.ids(team.lead.get("{team.path}/follow-ups?owner={team.manager_id}")) == [call]
    expect clients.ids(team.lead.get("{team.path}/today"), "awake.items") == [quote]
    expect clients.ids(team.manager.get("{team.path}/today"), "awake.items") == [call]
  })
}

test "a snooze is refused for who sent it, then for being closed, and only then for its date" {
  with_server(() => {
    team = new_team()
    (closed, open, today) = (team.add("A"), team.add("B"), `{"wake_by":"2027-03-01"}`)
    _ = team.act(closed, "done")
    path = "{team.path}/follow-ups/{closed}/snooze"
    expect refusal(sign_up("di").post(path, today)) == (404, "not_found")
    expect refusal(team.logger.post(path, today)) == (403, "not_a_lead")
    expect refusal(team.manager.post(path, today)) == (409, "closed")
    expect refusal(team.act(open, "snooze", today)) == (400, "last_date_has_begun")
  })
}

test "a snooze needs a last date that's ahead, and not too far" {
  with_server(() => {
    team = new_team()
    id = team.add("Call")
    expect team.act(id, "snooze", `{"until":{"event":"reply"}}`).text_at("field") == "wake_by"
    expect team.act(id, "snooze", `{"wake_by":"2027-03-01"}`).text_at("error")
      == "last_date_has_begun"
    expect team.act(id, "snooze", `{"wake_by":"2028-03-01"}`).text_at("error") == "too_long"
    expect team.act(id, "snooze", `{"wake_by":"2028-02-29"}`).status() == 200

    far_off = `{"delay":{"days":36500,"after":{"date":"9999-12-31"}}}`
    expect team.snooze(id, far_off).text_at("ends_at") == "2027-03-31T00:00:00.000Z"
  })
}

test "a team's own longest snooze applies, counted from today in its time zone" {
  // It's still February 28 in Pago Pago.
  (time_zone, days, last, too_late) = each(
    ("UTC", 1, "2027-03-02", "2027-03-03"),
    ("UTC", 730, "2029-02-28", "2029-03-01"),
    ("Pacific/Pago_Pago", 7, "2027-03-07", "2027-03-08"),
  )
  with_server(() => {
    team = new_team("north", time_zone, longest_snooze_days: days)
    id = team.add("Call")
    refused = team.act(id, "snooze", json.object().put("wake_by", too_late).finish())
    expect refused.text_at("error") == "too_long"
    expect team.act(id, "snooze", json.object().put("wake_by", last).finish()).status() == 200
  })
}

test "the deepest condition is saved and shown, and a deeper one is refused" {
  (opening, closing) = each((`{"all":[`, "]}"), (`{"delay":{"days":1,"after":`, "}}"))
  with_server(() => {
    team = new_team()
    id = team.add("Call")
    for depth in [50, 2_000] {
      too_deep = opening.repeat(depth) + `{"event":"reply"}` + closing.repeat(depth)
      expect team.snooze(id, too_deep).status() == 400
    }

    deepest = opening.repeat(49) + `{"event":"reply"}` + closing.repeat(49)
    expect team.snooze(id, deepest).status() == 200
    kill()
    start([])
    expect team.show(id).body.contains(deepest)
  })
}

test "a snooze only waits on the team's own open follow-ups" {
  with_server(() => {
    team = new_team()
    (call, quote) = (team.add("Call"), team.add("Quote"))
    _ = team.act(quote, "done")
    expect team.snooze(call, done(quote)).text_at("error") == "waits_on_closed"
    expect team.snooze(call, done(new_team("south").add("Quote"))).text_at("error")
      == "unknown_follow_up"
  })
}

// A condition for each place that `part` can have after `first`.
fn places_after(first: Str, part: Str) -> List<Text> {
  [
    all([first, part]),
    any([first, part, first]),
    unless(first, part),
    all([first, unless(part, first)]),
    any([first, `{"delay":{"days":1,"after":` + part + "}}"]),
  ]
}

test "every follow-up that a condition names is checked, wherever it stands" {
  with_server(() => {
    team = new_team()
    (call, open, finished, dropped, waiter) = (
      team.add("Call"),
      team.add("Open"),
      team.add("Finished"),
      team.add("Dropped"),
      team.add("Waiter"),
    )
    _ = team.act(finished, "done")
    _ = team.act(dropped, "cancel")
    _ = team.snooze(waiter, done(call))
    refusals: List<(Text, Text)> = [
      (finished, "waits_on_closed"),
      (dropped, "waits_on_closed"),
      ("nothing", "unknown_follow_up"),
      (new_team("south").add("Quote"), "unknown_follow_up"),
      (waiter, "conflict"),
    ]

    for (other, refusal) in refusals {
      for until in places_after(done(open), done(other)) {
        expect team.snooze(call, until).text_at("error") == refusal
      }
    }

    expect team.status(call) == "awake"
    for until in places_after(done(open), done(team.add("Quote"))) {
      expect team.snooze(call, until).status() == 200
    }
  })
}
