// A slow model of a condition, for tests to compare with. It looks neither ahead nor back: it's
// shown each instant in turn, and remembers which parts have settled and on what day.
import ./condition { Condition }

pub type Standing = waiting | came_true(Int) | never_can | not_needed

// What happens at one instant.
pub data Instant {
  day: Int,
  events: List<Text> = [],
  done: List<Text> = [],
  canceled: List<Text> = [],
}

pub data Watcher { settled: Map<Text, Standing> = Map() }

pub fn Watcher.look(edit self, condition: Condition, now: Instant, path: Str = "") -> Standing {
  if @settled.get(path) is some(known) { return known }
  standing: Standing = match condition {
    :date(date) => true_if(now.day >= date.day_number(), now)
    :event(kind) => true_if(now.events.has(kind), now)
    :done(id) => if now.canceled.has(id) { :never_can } else { true_if(now.done.has(id), now) }
    :delay(delay) => match @look(delay.after, now, "{path}/after") {
      :came_true(day) => true_if(now.day - day >= delay.days, now)
      other => other
    }
    :all(group) => {
      parts = @look_at_each(group, now, path)
      if parts.has(:never_can) {
        :never_can
      } else if parts.has(:not_needed) {
        :not_needed
      } else {
        true_if(not parts.has(:waiting), now)
      }
    }
    :any(group) => {
      parts = @look_at_each(group, now, path)
      if parts.any(part => part is :came_true(_)) {
        :came_true(now.day)
      } else if parts.has(:waiting) {
        :waiting
      } else if parts.has(:never_can) {
        :never_can
      } else {
        :not_needed
      }
    }
    :unless(unless) => match @look_at_each([unless.wait_for, unless.cancel_if], now, path) {
      [:waiting, :came_true(_)] => :not_needed
      parts => parts[0]
    }
  }

  if standing is not :waiting { @settled[path] = standing }
  standing
}

fn Watcher.look_at_each(edit self, group: [Condition], now: Instant, path: Str) -> List<Standing> {
  var parts = List<Standing>()
  for i, part in group { parts.push(@look(part, now, "{path}/{i}")) }
  parts
}

fn true_if(holds: Bool, now: Instant) -> Standing {
  if holds { :came_true(now.day) } else { :waiting }
}
