// The routes that accept, serve and explain expected outputs, and that rename and remove tests.
import error
import json { Json }
import server/attachments { File }
import server/http { Anyone, Request, Response, Staff }
import server/verbs { Verbs }
import ./downloads
import ./explanation { Explanation, explain }
import ./lookup
import ./paging
import ./request_form
import ./state { database, State, moves_answers, moves_outputs, tree_in }
import ./test_names { TestName }

pub fn add_routes(edit router: http.Router<Text>) {
  router.write("POST /accept", accept)
  router.stream("GET /expected/:platform/*", download)
  router.read("GET /tests", list)
  router.read("GET /tests/*", show)
  router.write("PATCH /tests/*", rename)
  router.write("DELETE /tests/*", remove)
}

type Platforms = List<Text> where not it.is_empty(), "must name a platform"

type Hash = Text where is_hash(it), "must be exactly 64 of 0-9 and a-f"

fn is_hash(text: Str) -> Bool {
  text.size == 64 and text.bytes.all(byte => byte is '0'..='9' | 'a'..='f')
}

// The file is named by its hash, so that a later upload can't take the reviewed one's place.
data Acceptance is Json { test: TestName, sha256: Hash, platforms: Platforms }

fn accept(caller: Staff<Text>, request: Request, body: http.Later<Acceptance>) -> Response {
  request_form.refuse_query(request)
  wanted = body.read()
  database.write(request, caller, (state, _) => http.json_of(200, accept_file(edit state, wanted)))
}

fn accept_file(edit state: State, wanted: Acceptance) -> Explanation {
  spec stored = tree_in(old state.nodes)

  // Only an unknown file, or a name that isn't a platform's, is refused.
  claim if stored.has_unique_names() {
    succeeds
      == ((old state).offers(wanted.test, wanted.sha256)
        and every name in wanted.platforms { stored.has_platform(name) })
  }

  // The platforms that the request names get its file, and every other one keeps what it had.
  claim if succeeds and stored.has_unique_names() {
    every id, node in stored.nodes {
      if node.kind is :platform {
        state.answer(wanted.test, id)
          == if wanted.platforms.has(node.name) {
            :file(wanted.sha256)
          } else {
            (old state).answer(wanted.test, id)
          }
      }
    }
  }

  claim identical(state.nodes, old state.nodes)
  claim if succeeds { state.tests.differs_only_at(old state.tests, wanted.test) }
  claim if succeeds {
    result == explain(stored, wanted.test, state.entries(wanted.test))
  }

  tree = state.tree()
  chosen = lookup.platforms(tree, wanted.platforms)
  if not state.files_of(wanted.test).has(wanted.sha256) {
    fail error.conflict(
      "that test has no such file, so a later upload may have replaced it",
      code: "unknown_file",
    )
  }

  state.accept(tree, wanted.test, chosen, wanted.sha256)
  explain(tree, wanted.test, state.entries(wanted.test))
}

fn download(_: Anyone, edit out: http.Stream, request: Request, platform: Str, path: http.Rest) {
  test = test_names.to_look_up(request_form.test_in_path(request, path))
  downloads.send(request, edit out, state => expected_file(state, test, platform))
}

fn expected_file(state: State, test: Str, platform: Str) -> File {
  spec stored = tree_in(state.nodes)
  claim if stored.has_unique_names() {
    every id, node in stored.nodes {
      if node.kind is :platform and node.name == platform {
        match state.answer(test, id) {
          :file(digest) => succeeds and state.has_file(digest, result)
          :no_file => fails
        }
      }
    }
  }

  tree = state.tree()
  match state.expected(tree, test, lookup.platform(tree, platform)) {
    :file(digest) => state.file(digest)
    :no_file =>
      fail error.new(404, "that platform has no file for that test", code: "no_expectation")
  }
}

fn show(_: Anyone, request: Request, path: http.Rest) -> Explanation {
  test = test_names.to_look_up(request_form.test_in_path(request, path))
  database.read(
    request,
    state => explain(state.tree(), test, error.found(state.tests.get(test)).entries),
  )
}

data Renaming is Json { name: Text }

fn rename(
  caller: Staff<Text>,
  request: Request,
  path: http.Rest,
  body: http.Later<Renaming>,
) -> Response {
  old_name = test_names.to_look_up(request_form.test_in_path(request, path))
  new_name = test_names.to_rename_to(body.read().name)
  database.write(request, caller, (state, _) => {
    http.json_of(200, rename_test(edit state, old_name, new_name))
  })
}

fn rename_test(edit state: State, old_name: Str, new_name: Str) -> Explanation {
  spec stored = tree_in(old state.nodes)

  // Only a test with no entries, or a name under which a file would be lost, is refused.
  claim succeeds
    == ((old state).tests.row(old_name) is not none
      and (old state).has_room_for(old_name, new_name))

  claim if succeeds {
    moves_answers(old state, state, old_name, new_name)
      and moves_outputs(old state, state, old_name, new_name)
      and result == explain(stored, new_name, state.entries(new_name))
  }

  // Whatever the names are, a platform still gets each file that it expected of any test.
  claim every test: Text {
    every id, node in stored.nodes {
      if node.kind is :platform and (old state).answer(test, id) is :file(digest) {
        state.answer(if succeeds and test == old_name { new_name } else { test }, id)
          == :file(digest)
      }
    }
  }

  tree = state.tree()
  if not state.tests.has(old_name) { fail error.not_found() }
  if state.would_lose_file(tree, old_name, new_name) {
    fail error.conflict(
      "the test of that name has expected files that would be lost, so remove it first to replace it",
      code: "name_taken",
    )
  }

  state.rename_test(tree, old_name, new_name)
  explain(tree, new_name, state.entries(new_name))
}

fn remove(caller: Staff<Text>, request: Request, path: http.Rest, body: http.Body) -> Response {
  test = test_names.to_look_up(request_form.test_in_path(request, path))
  request_form.refuse_fields(body, "a test's removal has no fields, and no dry run")
  database.write(request, caller, (state, _) => {
    if not state.remove_test(test) { fail error.not_found() }
    http.empty(204)
  })
}

data Summary is Json { test: Text, entry_count: Int }
data Listing { tests: List<Summary>, next: Text? }
Listing is Json { writes_null = true }

fn list(_: Anyone, request: Request, wanted: paging.Wanted) -> Listing {
  database.read(request, state => {
    rows = state.tests.all().with_prefix(wanted.prefix)
    page = rows.page(wanted.from, wanted.limit, (name, test) => some(Summary {
      test: name,
      entry_count: test.entries.size,
    }))

    Listing { tests: page.items, next: page.next }
  })
}
