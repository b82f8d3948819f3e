test "a stored name with a control character beyond ASCII can be looked up, but not uploaded to" {
  name = "a\u{9b}b"
  expect to_look_up(name) == name
  expect to_upload(name) fails error.Error { status: 400, .. }
  expect to_rename_to(name) fails error.Error { status: 400, .. }
}
