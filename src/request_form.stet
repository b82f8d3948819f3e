// Refuses a query or a body that a route has no use for. It may be asking for a dry run, so a write
// that ignored it could destroy files that the caller meant to keep.
import error
import server/http { Request }

pub fn refuse_query(request: Request) {
  if query_of(request) is not none {
    fail stray_query("this route takes no query, and has no dry run")
  }
}

// A test's name is the rest of the path, since most have slashes. The path ends at a `?`, and
// what's before that may name another test.
pub fn test_in_path(request: Request, path: http.Rest) -> Text {
  if query_of(request) is not none {
    fail stray_query("this route takes no query, and a ? in a test's name is written %3F")
  }

  path.text
}

pub type Mode = real | dry_run

pub fn read_mode(request: Request) -> Mode {
  match query_of(request) {
    none => :real
    some("dry_run=true") => :dry_run
    some(_) => fail stray_query("the only query that this route takes is dry_run=true")
  }
}

// A removal has no fields, so its body may only be empty or `{}`.
pub fn refuse_fields(body: http.Body, message: error.Sentence) {
  if not body.bytes.is_empty() and body.bytes != "\{}" { fail error.bad_request(message) }
}

// This is the query as it was sent, so that neither a bare `?` nor a typo passes for a real
// request.
fn query_of(request: Request) -> Str? { request.target().cut('?').1 }

fn stray_query(message: error.Sentence) -> error.Error {
  error.bad_request(message, code: "stray_query")
}
