// Sends generated requests, and fails if one breaks a rule, panics or gets a 500.
import server/access_test { Customer }
import server/request_search
import server/scenarios
import ./support/fixtures { every_platform, with_sample_tree }
import ./support/requests {
  add_node, machine, maintainer, move_node, remove_node, rename_test, upload, upload_and_accept,
}

with scenarios

// Everyone works on one project, so the search below starts from one tree and one test.
fn with_project(scene: fn()) {
  with_sample_tree(() => {
    upload_and_accept("t", "old", every_platform)
    scene()
  })
}

fn set_up_people(name: Str) -> Customer {
  _ = add_node("of-{name}", "linux")
  _ = move_node("of-{name}", "android")
  _ = add_node("spare", "linux")
  _ = remove_node("spare")
  upload_and_accept("draft", "first", ["linux"])
  _ = rename_test("draft", "of-{name}")
  _ = upload("android", "of-{name}", "second")
  for path in ["/tests", "/expected/linux", "/actual/android"] {
    _ = maintainer().get("{path}/of-{name}")
  }

  Customer { people: [maintainer(), machine()] }
}

test "no sequence of requests breaks a rule" (seed: request_search.Seed) {
  request_search.run(with_project, seed, set_up_people)
}
