// Refuses the parts of a request that its route has no use for. One may be asking for a dry run, so
// a write that ignored it could destroy files that the caller meant to keep.
import error
import server/http { Request }

pub fn refuse_query(request: Request) {
  if request.target().has('?') {
    fail error.bad_request("this route takes no query, and has no dry run", code: "stray_query")
  }
}

// A removal has no fields, so its body may only be empty or `{}`.
pub fn refuse_fields(body: http.Body, message: error.Sentence) {
  if not body.bytes.is_empty() and body.bytes != "\{}" { fail error.bad_request(message) }
}
