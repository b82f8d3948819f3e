// The routes for actual outputs, which test machines upload and maintainers review.
import error
import json { Json }
import server/attachments
import server/http { Anyone, Request, SignedIn }
import server/rules
import server/verbs { Verbs }
import ./downloads
import ./lookup
import ./paging
import ./request_form
import ./state { database }
import ./test_names

const max_file_bytes = 64 << 20

// A file counts against whoever uploaded the copy that's stored.
pub const quotas = attachments.Options {
  max_bytes_per_owner: 100 << 30,
  max_files_per_owner: 1_000_000,
}

pub fn add_routes(edit router: http.Router<Text>) {
  router.with(http.Options { max_body: max_file_bytes, stream_body: true }, group => {
    group.write_stream("PUT /actual/:platform/*", upload)
  })

  router.read("GET /actual", list)
  router.stream("GET /actual/:platform/*", download)
}

data Uploaded is Json { sha256: Text, matches: Bool }

fn upload(
  caller: SignedIn<Text>,
  edit out: http.Stream,
  request: Request,
  platform: Str,
  path: http.Rest,
) {
  test = test_names.to_upload(request_form.test_in_path(request, path))
  attachments.receive(
    request,
    rules.caller(caller),
    database.upload_folder(),
    max_file_bytes,
    edit out,
    database,
    (state, tx) => {
      // so that a mistake is refused before the body is read
      _ = lookup.platform(state.tree(), platform)
      tx.user_id
    },
    (state, tx, file) => {
      tree = state.tree()
      matches = state.record_output(tx, tree, test, lookup.platform(tree, platform), file)
      http.json_of(200, Uploaded { sha256: file.sha256, matches })
    },
  )
}

data Waiting is Json {
  test: Text,
  platform: Text,
  sha256: Text,
  uploaded_by: Text,
  uploaded_at: Moment,
}

data Listing { outputs: List<Waiting>, next: Text? }
Listing is Json { writes_null = true }

fn list(_: Anyone, request: Request, wanted: paging.Wanted) -> Listing {
  database.read(request, state => {
    nodes = state.tree().nodes
    rows = state.outputs.all().with_prefix(wanted.prefix)
    page = rows.page(wanted.from, wanted.limit, ((test, platform), output) => {
      some(Waiting {
        test,
        platform: nodes[platform].name,
        sha256: output.file,
        uploaded_by: output.uploaded_by,
        uploaded_at: output.uploaded_at,
      })
    })

    Listing { outputs: page.items, next: page.next }
  })
}

fn download(_: Anyone, edit out: http.Stream, request: Request, platform: Str, path: http.Rest) {
  test = test_names.to_look_up(request_form.test_in_path(request, path))
  downloads.send(request, edit out, state => {
    output =
      state.outputs.get((test, lookup.platform(state.tree(), platform))) else fail no_output()
    state.file(output.file)
  })
}

fn no_output() -> error.Error {
  error.new(404, "no output of that test waits for review on that platform", code: "no_output")
}
