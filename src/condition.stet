// What a snooze waits for, as clients write it in JSON.
import json { Json }
import time { Date }
import ./calendar { Days }

// A kind of event, such as "sample_arrived". It has one spelling, so "Reply" can't miss "reply".
pub type Kind = Text where is_kind(it), "must be 1 to 64 lower-case letters, digits or underscores"

fn is_kind(text: Str) -> Bool {
  1 <= text.size <= 64 and text.bytes.all(byte => byte is 'a'..='z' | '0'..='9' | '_')
}

pub type Condition =
  | date(Date)   // That day begins.
  | event(Kind)  // Such an event happens on the follow-up's account.
  | done(Text)   // The follow-up with that id is done.
  | delay(Delay)
  | all(List<Condition>)
  | any(List<Condition>)
  | unless(Unless)

pub data Delay { days: Days, after: Condition }

// Comes true with `wait_for`, and makes the wait unnecessary if `cancel_if` comes true first.
pub data Unless { wait_for: Condition, cancel_if: Condition }

pub Condition is Json

// Whether it's `wanted`, or has that inside it at any depth.
pub spec fn Condition.has_part(self, wanted: Condition) -> Bool {
  self == wanted or match self {
    :date(_) | :event(_) | :done(_) => false
    :delay(delay) => delay.after.has_part(wanted)
    :all(group) | :any(group) => any part in group { part.has_part(wanted) }
    :unless(unless) => unless.wait_for.has_part(wanted) or unless.cancel_if.has_part(wanted)
  }
}

// This condition and all those inside it, at any depth.
pub fn Condition.parts(self) -> List<Condition> {
  claim every part: Condition { result.has(part) == @has_part(part) }

  [self] + match self {
    :date(_) | :event(_) | :done(_) => []
    :delay(delay) => delay.after.parts()
    :all(group) | :any(group) => group.flat_map(part => part.parts())
    :unless(unless) => unless.wait_for.parts() + unless.cancel_if.parts()
  }
}

// The ids of the follow-ups that it names, even in a `cancel_if`.
pub fn Condition.follow_ups(self) -> List<Text> {
  claim every id: Text { result.has(id) == @has_part(:done(id)) }

  @parts().filter_map(part => if part is :done(id) { some(copy id) } else { none })
}

// The kinds of event that it names, even in a `cancel_if`.
pub fn Condition.kinds(self) -> List<Kind> {
  @parts().filter_map(part => if part is :event(kind) { some(copy kind) } else { none })
}
