// DELETE /tests/TEST.
import server/scenarios { anonymous }
import ./support/fixtures { with_newer_output, with_sample_tree }
import ./support/reading { expect_no_change, expected }
import ./support/requests { is_stray_query, machine, maintainer, upload, upload_and_accept }

with scenarios

test "removing a test keeps the files that it shared with another" {
  with_sample_tree(() => {
    for test in ["a", "a/b"] {
      upload_and_accept(test, "old", ["linux"])
      _ = upload("linux", test, "new")
    }

    expect machine().delete("/tests/a").status() == 403
    expect maintainer().delete("/tests/a").status() == 204
    expect maintainer().delete("/tests/a").status() == 404
    expect expected("linux", "a") == "" and anonymous().get("/actual/linux/a").status() == 404
    expect expected("linux", "a/b") == "old" and anonymous().get("/actual/linux/a/b").body == "new"
  })
}

test "a test's removal with a body is refused, after a stray query and before an unknown name" {
  with_newer_output(() => {
    expect_no_change(() => {
      for body in [`{"dry_run":true}`, `{"platforms":["windows"]}`, "junk"] {
        expect machine().call("DELETE", "/tests/t", body).status() == 403
        expect is_stray_query(maintainer().call("DELETE", "/tests/t?x=1", body))
        for path in ["/tests/t", "/tests/nope"] {
          expect maintainer().call("DELETE", path, body).status() == 400
        }
      }
    })

    expect maintainer().call("DELETE", "/tests/t", each(`{}`, "")).status() == 204
    expect expected("linux", "t") == ""
  })
}
