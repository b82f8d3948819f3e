test "a stored name with a control character beyond ASCII can be looked up, but not uploaded to" {
  (target, path) = ("/actual/linux/a%C2%9Bb", http.Rest { text: "a\u{9b}b" })
  expect test(target, path) == path.text
  expect test_to_upload(target, path) fails error.Error { status: 400, .. }
  expect new_test_name(path.text) fails error.Error { status: 400, .. }
}
