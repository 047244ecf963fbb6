// Finds whether a follow-up waits on itself, through any number of others.

// `waits_on` gives the follow-ups that one waits on directly.
pub fn is_in_circle(id: Text, waits_on: readonly fn(Text) -> List<Text>) -> Bool {
  var visited = Set<Text>(), pending = waits_on(id)
  while pending.pop() is some(next) {
    if next == id { return true }
    if visited.add(next) { pending.append(waits_on(next)) }
  }

  false
}
