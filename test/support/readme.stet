// Holds the server to README.md: to its example, and to its table of the replies that the server
// gives when it's short of memory.
import ./server { check }

const readme: [u8] = embed "../../README.md"

// The contents of each fenced block in this language.
pub fn code_blocks(language: Str) -> List<Text> {
  text = readme.utf8_lossy()
  text.split_text("```")
    .filter_map(part => part.strip_prefix("{language}\n").map(code => Text(code)))
}

// `request` is the table's words for it, and `refusal` is as in "507 memory".
pub fn check_documented(request: Str, refusal: Str) {
  (status, code) = refusal.cut(' ')
  start = "| {status} `{code else ""}` |"
  check(
    readme.split('\n').any(row => row.starts_with(start) and row.contains(request)),
    "README.md gives {refusal} for {request}",
  )
}

// The table doesn't list the writes that can get a 500, since all of them can.
pub fn check_write_documented(request: Str, refusal: Str) {
  check_documented(if refusal == "500 unsure" { "Any write" } else { request }, refusal)
}
