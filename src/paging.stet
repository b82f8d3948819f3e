// Which page of a list a client wants.
import server/http

pub type PageSize = Int where 1 <= it <= 1_000

// `from` is the last page's `next`, and `prefix` is what the tests' names begin with.
pub data Wanted is http.Query { prefix: Text = "", from: Text = "", limit: PageSize = 100 }
