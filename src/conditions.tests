// Conditions as a client writes them, for the tests that run the server.
import json

pub const reply = `{"event":"reply"}`
pub const order = `{"event":"order"}`
pub const paid = `{"event":"paid"}`
pub const sample = `{"event":"sample_arrived"}`
pub const after_sample = `{"delay":{"days":3,"after":{"event":"sample_arrived"}}}`

pub fn march(number: Int) -> Text {
  json.object().put("date", "2027-03-{number.zero_pad(2)}").finish()
}

pub fn done(id: Str) -> Text { json.object().put("done", id).finish() }

pub fn unless(wait_for: Str, cancel_if: Str) -> Text {
  `{"unless":{"wait_for":` + wait_for + `,"cancel_if":` + cancel_if + "}}"
}

pub fn all(parts: [Text]) -> Text { `{"all":[` + parts.join(",") + "]}" }

pub fn any(parts: [Text]) -> Text { `{"any":[` + parts.join(",") + "]}" }
