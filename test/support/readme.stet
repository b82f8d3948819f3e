// Holds the server to README.md's table of the replies that it gives when it's short of memory.
import ./server { check }

const readme: [u8] = embed "../../README.md"

// `request` is the table's words for it, and `refusal` is as in "507 memory".
pub fn check_documented(request: Str, refusal: Str) {
  (status, code) = refusal.cut(' ')
  start = "| {status} `{code else ""}` |"
  check(
    readme.split('\n').any(row => row.starts_with(start) and row.contains(request)),
    "README.md gives {refusal} for {request}",
  )
}
