# Notes

## Open questions
None.

## What must always hold
1. Rearranging never changes the bytes that any platform receives.
2. Accepting an output gives it to the platforms that I named, and leaves every other platform's
   expectation as it was, including their descendants'.
3. Each test has the smallest possible number of entries.
4. The explanation names the entry that a platform's answer really comes from.
5. Only a maintainer changes an expectation, and gets the very bytes that they reviewed.
6. An expected file is never lost, even if the server crashes.
7. An acceptance, a removal or a move leaves a group an entry only where, with the entries above it
   as they are, doing without would take more entries. Adding or renaming a node keeps that true.
8. The tree has no cycle, and one root unless it's empty. No two nodes have the same name, and adding
   a node changes no other node's answer.
9. A request never reads, uploads to or removes a test other than the one whose whole name I wrote.
10. A refused request changes nothing, and nor does a write that asks for a dry run, on any route.
11. Removing, moving or renaming a node never changes what any remaining platform receives, whether
    that's a file or no file.
12. After a removal or a move, every test has the fewest entries for the new tree.
13. A change to the tree happens whole or not at all, even in a crash, and no request sees half of
    one.
14. After a test is renamed, each platform receives under the new name exactly what it received under
    the old one, whether that's a file or no file.
15. A test's rename happens whole or not at all, even in a crash.
16. Running short of memory never loses an expectation, or leaves half of a change.
17. The server uses only modules that the toolchain offers, and doesn't depend on private names or on
    how the stored files are laid out.
18. A damaged file can be mended by uploading the same bytes again with a maintainer's token.

## Other rules
- A node is a platform or a group. A group receives nothing, so files move to groups when that saves
  entries. A tree without groups behaves exactly as SPEC.md reads.
- Having no file is an expectation. Accepting a new test's output for a parent leaves its children
  without a file, by an entry that says "no file", which counts like any other. To give the children
  the file too, name them in the same request.
- A removed node's children take its parent. The root can go only if it has at most one child, which
  becomes the root. The node's expectations and waiting outputs go with it, and a node that later
  takes its name gets nothing of them.
- A test that a removal leaves with no file on any platform is no longer listed or explained. Its
  outputs on other platforms still wait.
- A node moves with everything below it, and its expectations and waiting outputs follow a move or a
  rename. Giving the name or the parent that it already has counts as no change.
- Nodes keep the order in which they were added, in lists, in explanations and for "the earliest
  platform", so a parent may be listed after its child. Paging across a change to the tree skips and
  repeats nothing that remains.
- A removal or a patch of a node is refused with the first of these that applies: 401 or 403, 400
  `stray_query` for any query but exactly `dry_run=true`, 400 for a bad body, 404 `unknown_platform`,
  409 `needs_root`, 409 `name_taken`, 422 `unknown_parent`, 409 `cycle`. A `parent` that breaks the
  rule for names is a bad body, as it is when a node is added. A removal has no fields, so any body
  but `{}` is bad too, and `{"dry_run":true}` there removes nothing.
- A renamed test's waiting outputs follow it, with their uploader and time, and its old name is then
  as if it had never been used. An output that already waits under the new name counts as uploaded
  just after the rename, but keeps its uploader and time. So it replaces its platform's output from
  the old name, even a newer one, and stops waiting if it's what that platform now expects.
- A rename gets 409 `name_taken` if any platform would lose the file that it has under the new name.
  If none would, as when the files were partly carried over by hand, the rename goes ahead.
- Renaming a test to the name that it has gets 200, and keeps its files and its waiting outputs.
- A test's rename has no dry run. It's refused with the first of these that applies: 401 or 403, 400
  `stray_query`, 400 for a bad body or `bad_test_name` for a name that no upload could use, 404 if
  no platform has a file for the test, even if outputs wait, and 409 `name_taken`.
- A dry run gives the reply or the refusal that the real request would, unless that would run out of
  memory or disk while it's being saved. It ignores its `Idempotency-Key`.
- With 100,000 tests, removing, moving or renaming a node takes under ten seconds, up to any one of
  the sizes that README.md gives. It holds up other writes, but not reads.
- Anyone who can reach the server may read.
- Test machines are trusted, so waiting outputs have no quota or expiry of their own. A real run's
  outputs matter more. If they fill memory, other requests may be refused as README.md says, but an
  expectation can still be downloaded, and a stray test removed unless it's on very many platforms.
  Removing that one may get 507 `memory`, which changes nothing. Any other may need another try.
- A token may use 100,000 idempotency keys in a day. Past that, a write with a new key gets 429.
- A platform has at most one waiting output for each test. Its next upload replaces that, or clears
  it if the upload matches. Accepting that output for that platform clears it too.
- A hash can be accepted if that test expects it, or has it waiting, on any platform. Otherwise the
  reply is 409 `unknown_file`, as it is when a later upload has replaced the reviewed one. A `sha256`
  that isn't exactly 64 of `0-9` and `a-f` is a bad body, and gets a 400 that gives that form.
- An acceptance doesn't look at the stored bytes, since the toolchain documents no way to read them
  back. So a file that's missing, damaged or unreadable is accepted like any other.
- A waiting output can be replaced between being listed and being downloaded. So the hash to accept is
  the download's, which is also the file name that it's sent under.
- No history is kept. A file that nothing expects and that isn't waiting is deleted, so going back
  to it takes a new upload.
- A new platform starts with whatever its parent has for each test. Under a group, that's the file
  that the group holds or inherits at that moment.
- Of the arrangements with the fewest entries, one is chosen by settling the nodes from the root
  down. A node has no entry if any of them that agrees with what's settled above leaves it without
  one. A group that must have an entry takes "no file" if that's as good, and otherwise the file
  that the earliest platform has among those that are best. That's the earliest in the whole tree,
  even if it isn't below the group.
- A test is rearranged by every acceptance for it, even one that changes no platform's file, by every
  rename of it, by every removal of a node or change of a parent, and at no other time. Until then,
  one that an earlier version stored may have a group's entry that saves nothing, and a new platform
  below that group inherits it.
- Naming a group where a platform is needed gets 409 `is_group`. An empty file is a file.
- The tree has at most 1,000 nodes. A node's name is 1 to 64 of `a-z`, `0-9`, `.`, `_` and `-`, and
  doesn't begin with `.`.
- A test's name is 1 to 1,000 bytes with no control characters. It's percent-encoded in a path, apart
  from its slashes, and can't begin with a slash or have two together. No part of it can be `.` or
  `..`, where `\` and `;` divide parts as a slash does, as in `a\..\b` or `.;a`.
- Where the path names a test, an unencoded `?` gets 400 `stray_query`, even with nothing after it,
  and on HEAD too. That comes after a token's 401 or 403, and before the platform or the test is
  looked up. The server library refuses some requests sooner, with its own error: an address that
  isn't valid HTTP, an ambiguous path, or a body that's too large. Reads that name no test in their
  path ignore what they don't know in a query.
- Any `?` on `POST /accept` or `POST /platforms` gets 400 `stray_query`, after 401 or 403 and before
  the body's fields are judged. Removing a test with any body but exactly `{}` gets 400, after
  `stray_query` and before 404.
- A read whose path has a doubled slash, such as `GET /expected/linux/a//b`, reads nothing and gets a
  308 to `…/a/b`. An upload, a removal or a rename gets 400.
- A test that an earlier version stored with U+0080 to U+009F in its name can still be read, accepted,
  removed and given another name, but takes no more uploads.
- A file is at most 64 MiB. Each uploader may store 100 GiB and a million files.
- The same bytes are stored once. An upload that waits for review, or that a maintainer sent, becomes
  the stored copy, and counts against its sender. A machine's upload that matches stores nothing,
  so it doesn't mend a damaged file. Only a download looks for damage.
- A page of a list has 100 items, or up to 1,000 by `limit`. A `from` that isn't one of that list's
  gets the first page.
- The server doesn't start without both lists of tokens, or if they share a name or a token.
