import tasks
import server/scenarios
import ./clients { new_team }
import ./conditions { done, reply, unless }
import ./main { with_server }

test "the search agrees with the transitive closure, for every graph of four follow-ups" {
  for edges in 0..1 << 16 {
    direct = List.filled_by(16, bit => ((edges >> bit) & 1) == 1)
    var reaches = copy direct
    for via in 0..4 {
      for from in 0..4 {
        for to in 0..4 {
          if reaches[from * 4 + via] and reaches[via * 4 + to] { reaches[from * 4 + to] = true }
        }
      }
    }

    found = is_in_circle("0", name => {
      from = name.to_int() else panic("a name is a digit")
      [0, 1, 2, 3].filter(to => direct[from * 4 + to]).map(to => "{to}")
    })

    expect found == reaches[0]
  }
}

test "a snooze that would close a circle is refused, until the chain is broken" with scenarios {
  with_server(() => {
    team = new_team()
    (a, b, c) = (team.add("A"), team.add("B"), team.add("C"))
    expect team.snooze(a, done(a)).text_at("message")
      == "Follow-ups can't wait on one another in a circle."
    _ = team.snooze(a, done(b))
    _ = team.snooze(b, unless(reply, done(c)))
    expect team.snooze(c, done(a)).status() == 409
    expect team.status(c) == "awake"
    _ = team.act(b, "wake")
    expect team.snooze(c, done(a)).status() == 200
  })
}

test "of three snoozes that race to close a circle, one is refused" with scenarios {
  with_server(() => {
    team = new_team()
    ids = ["A", "B", "C"].map(title => team.add(title))
    statuses = simulate(
      only: [],
      () => tasks.map_index(3, i => team.snooze(ids[i], done(ids[(i + 1) % 3])).status()),
    )
    expect statuses.sorted() == [200, 200, 409]
  })
}
