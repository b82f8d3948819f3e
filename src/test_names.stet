// The rule for a test's name. A name that a request brings in has to meet more of it than one that
// may already be stored.
import error
import json

const part_dividers = ascii_set("/\\;")

// This allows the control characters beyond ASCII, since an earlier version may have stored a test
// that has one.
pub type TestName = Text
  where is_test_name(it), "must be 1 to 1,000 bytes, with no control characters"

fn is_test_name(text: Str) -> Bool {
  1 <= text.size <= 1_000 and text.bytes.all(byte => byte >= ' ' and byte != 127)
}

pub fn to_look_up(text: Str) -> TestName { TestName.of(text) else fail bad_name(rule_of_type()) }

// An upload may bring in a new name, so it can have no control character at all.
pub fn to_upload(text: Str) -> TestName {
  name = to_look_up(text)
  if name.has_controls() { fail bad_name(rule_of_type()) }
  name
}

// A rename brings one in too. The server library refuses an upload whose path is ambiguous, but a
// name in a body hasn't been through that, and no request could reach a test that was given one.
pub fn to_rename_to(text: Str) -> TestName {
  name = to_upload(text)
  if name.starts_with("/")
      or name.contains("//")
      or name.split_in(part_dividers).any(part => part is "." | "..") {
    fail bad_name("can't begin with a slash, have two together, or have . or .. as a part")
  }

  name
}

// TestName's own message. That can't be a constant, so this has the type refuse an empty name.
fn rule_of_type() -> error.Sentence {
  _ = json.decode<TestName>(`""`) catch e { return e.reason_as_sentence() }
  panic("a test's name is never empty")
}

fn bad_name(rule: error.Sentence) -> error.Error {
  error.bad_request("a test's name {rule}", code: "bad_test_name")
}
