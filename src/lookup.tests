test "a stored name with a control character beyond ASCII can be looked up, but not uploaded to" {
  path = http.Rest { text: "a\u{9b}b" }
  expect test(path) == path.text
  expect test_to_upload(path) fails error.Error { status: 400, .. }
}
