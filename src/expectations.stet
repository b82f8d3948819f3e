// The routes that accept, serve and explain expected outputs.
import error
import json { Json }
import server/http { Anyone, Request, Response, Staff }
import server/verbs { Verbs }
import ./downloads
import ./explanation { Explanation, explain }
import ./lookup
import ./paging
import ./state { database, TestName }

pub fn add_routes(edit router: http.Router<Text>) {
  router.write("POST /accept", accept)
  router.stream("GET /expected/:platform/*", download)
  router.read("GET /tests", list)
  router.read("GET /tests/*", show)
  router.write("DELETE /tests/*", remove)
}

type Platforms = List<Text> where not it.is_empty(), "must name a platform"

// The file is named by its hash, so that a later upload can't take the reviewed one's place.
data Acceptance is Json { test: TestName, sha256: Text, platforms: Platforms }

fn accept(caller: Staff<Text>, request: Request, wanted: Acceptance) -> Response {
  database.write(request, caller, (state, _) => {
    tree = state.tree()
    chosen = lookup.platforms(tree, wanted.platforms)
    if not state.files_of(wanted.test).has(wanted.sha256) {
      fail error.conflict(
        "that test has no such file, so a later upload may have replaced it",
        code: "unknown_file",
      )
    }

    state.accept(tree, wanted.test, chosen, wanted.sha256)
    http.json_of(200, explain(tree, wanted.test, state.entries(wanted.test)))
  })
}

fn download(_: Anyone, edit out: http.Stream, request: Request, platform: Str, path: http.Rest) {
  test = lookup.test(path)
  downloads.send(request, edit out, state => {
    match state.expected(test, lookup.platform(state.tree(), platform)) {
      :file(digest) => state.file(digest)
      :no_file =>
        fail error.new(404, "that platform has no file for that test", code: "no_expectation")
    }
  })
}

fn show(_: Anyone, request: Request, path: http.Rest) -> Explanation {
  test = lookup.test(path)
  database.read(
    request,
    state => explain(state.tree(), test, error.found(state.tests.get(test)).entries),
  )
}

fn remove(caller: Staff<Text>, request: Request, path: http.Rest) -> Response {
  test = lookup.test(path)
  database.write(request, caller, (state, _) => {
    if not state.remove_test(test) { fail error.not_found() }
    http.empty(204)
  })
}

data Summary is Json { test: Text, entry_count: Int }
data Listing { tests: List<Summary>, next: Text? }
Listing is Json { writes_null = true }

fn list(_: Anyone, request: Request, wanted: paging.Wanted) -> Listing {
  database.read(request, state => {
    rows = state.tests.all().with_prefix(wanted.prefix)
    page = rows.page(wanted.from, wanted.limit, (name, test) => some(Summary {
      test: name,
      entry_count: test.entries.size,
    }))

    Listing { tests: page.items, next: page.next }
  })
}
