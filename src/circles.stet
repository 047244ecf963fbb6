// Finds whether a follow-up waits on itself, through any number of others.

// Whether each follow-up in `chain` waits on the next.
pub spec fn is_chain(chain: [Text], waits_on: pure fn(Text) -> List<Text>) -> Bool {
  every i in 1..chain.size { waits_on(chain[i - 1]).has(chain[i]) }
}

// Whether every wait from `id` leads into `group`, and none leads out of it or back to `id`.
pub spec fn is_dead_end(group: [Text], id: Text, waits_on: pure fn(Text) -> List<Text>) -> Bool {
  not group.has(id) and every from: Text {
    if from == id or group.has(from) {
      every to in waits_on(from) { group.has(to) }
    }
  }
}

// `waits_on` gives the follow-ups that one waits on directly.
pub fn is_in_circle(id: Text, waits_on: pure fn(Text) -> List<Text>) -> Bool {
  // It misses no circle, however long.
  claim every chain: [Text] {
    if chain.size > 1
        and chain[0] == id
        and chain[chain.size - 1] == id
        and is_chain(chain, waits_on) {
      result
    }
  }

  // And it finds none where there's none.
  claim every group: [Text] {
    if is_dead_end(group, id, waits_on) { not result }
  }

  var visited = Set<Text>(), pending = waits_on(id)
  while pending.pop() is some(next) {
    invariant every group: [Text] {
      if is_dead_end(group, id, waits_on) {
        every other in pending { group.has(other) }
      }
    }

    invariant not visited.has(id)
    invariant every from: Text {
      if from == id or visited.has(from) {
        every to in waits_on(from) { visited.has(to) or pending.has(to) }
      }
    }

    if next == id { return true }
    if visited.add(next) { pending.append(waits_on(next)) }
  }

  prove every chain: [Text] {
    if chain.size > 1 and chain[0] == id and is_chain(chain, waits_on) {
      visited.has(chain[chain.size - 1])
    }
  } by {
    stays_inside(chain, chain.size - 1, visited, waits_on)
  }

  false
}

proof fn stays_inside(
  chain: [Text],
  at: Int,
  visited: Set<Text>,
  waits_on: pure fn(Text) -> List<Text>,
) {
  require 0 < at < chain.size and is_chain(chain, waits_on)
  require every from: Text {
    if from == chain[0] or visited.has(from) {
      every to in waits_on(from) { visited.has(to) }
    }
  }

  claim visited.has(chain[at])

  if at > 1 { stays_inside(chain, at - 1, visited, waits_on) }
}
