// Holds the server to README.md's table of the replies that it gives when it's short of memory.
import ./server { check }

const readme: [u8] = embed "../../README.md"

// `request` is the table's words for it, and `refusal` is as in "507 memory".
pub fn check_documented(request: Str, refusal: Str) {
  (status, code) = refusal.cut(' ')
  start = "| {status} `{code else ""}` |"
  check(
    readme.split('\n').any(row => row.starts_with(start) and row.contains(request)),
    "README.md gives {refusal} for {request}",
  )
}

// The table doesn't list the writes that can get a 500, since all of them can.
pub fn check_write_documented(request: Str, refusal: Str) {
  check_documented(if refusal == "500 unsure" { "Any write" } else { request }, refusal)
}
