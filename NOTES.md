# Notes

## Open questions
None.

## What must always hold
1. Rearranging never changes what any platform receives, whether that's a file or no file. Removing,
   moving or renaming a node doesn't either, for any platform that remains, and adding a node changes
   no other node's answer.
2. Accepting an output gives it to the platforms that were named, and leaves every other platform's
   expectation as it was, including their descendants'.
3. After a test is renamed, each platform receives under the new name exactly what it received under
   the old one, whether that's a file or no file.
4. Each test has the smallest possible number of entries, however the tree has changed.
5. An acceptance, a removal or a move leaves a group an entry only where, with the entries above it
   as they are, doing without would take more entries. Adding or renaming a node keeps that true.
6. The explanation names the entry that a platform's answer really comes from.
7. The tree has no cycle, and one root unless it's empty. No two nodes have the same name.
8. Only a maintainer changes an expectation, and gets the very bytes that they reviewed.
9. A request never reads, uploads to or removes a test other than the one whose whole name it gave.
10. A refused request changes nothing, and nor does a write that asks for a dry run, on any route.
11. An expected file is never lost, even if the server crashes or runs short of memory.
12. A change to the tree, or a test's rename, happens whole or not at all, even in a crash. No request
    sees half of a change to the tree, and running short of memory leaves no change half done.
13. A damaged file can be mended by uploading the same bytes again with a maintainer's token.
14. The server uses only modules that the toolchain offers, and doesn't depend on private names or on
    how the stored files are laid out.

## Other rules
These are the ones that neither SPEC.md nor README.md gives.

### The tree
- A node's name is 1 to 64 of `a-z`, `0-9`, `.`, `_` and `-`, and doesn't begin with `.`.
- Naming a group where a platform is needed gets 409 `is_group`.
- A new platform under a group starts with the file that the group holds or inherits at that moment.
- A node that takes a removed one's name gets none of that one's expectations or waiting outputs.
- A test that a removal leaves with no file on any platform is no longer listed or explained. Its
  outputs on other platforms still wait.
- A node moves with everything below it. Giving it the name or the parent that it already has counts
  as no change.
- Nodes keep the order in which they were added, in lists, in explanations and for "the earliest
  platform", so a parent may be listed after its child.

### Where entries sit
- Of the arrangements with the fewest entries, one is chosen by settling the nodes from the root
  down. A node has no entry if any of them that agrees with what's settled above leaves it without
  one. A group that must have an entry takes "no file" if that's as good, and otherwise the file
  that the earliest platform has among those that are best. That's the earliest in the whole tree,
  even if it isn't below the group.
- A test is rearranged by every acceptance for it, even one that changes no platform's file, by every
  rename of it, by every removal of a node or change of a parent, and at no other time. Until then, a
  new platform inherits even a group's entry that an early build stored and that saves nothing.

### Files and outputs
- An empty file is a file.
- Accepting a new test's output for a parent leaves its children without a file, by a "no file" entry
  that counts like any other. To give the children the file too, name them in the same request.
- A platform has at most one waiting output for each test. Its next upload replaces that, or clears
  it if the upload matches.
- A hash can be accepted if that test expects it, or has it waiting, on any platform. Otherwise the
  reply is 409 `unknown_file`, as it is when a later upload has replaced the reviewed one. A `sha256`
  that isn't exactly 64 of `0-9` and `a-f` is a bad body, and gets a 400 that gives that form.
- A download is an attachment of the type `application/octet-stream`, whose file name is its hash.
- No history is kept, so going back to a file that was deleted takes a new upload.
- The same bytes are stored once, and count against whoever sent the stored copy.
- Test machines are trusted, so waiting outputs have no quota of their own. A real run's outputs
  matter more.
- When a test is renamed, an output that already waits under the new name replaces its platform's
  output from the old name even if that one is newer.

### Tests' names
- A test's name is 1 to 1,000 bytes with no control characters. It can't begin with a slash or have
  two together. No part of it can be `.` or `..`, where `\` and `;` divide parts as a slash does, as
  in `a\..\b` or `.;a`.
- A read whose path has a doubled slash, such as `GET /expected/linux/a//b`, reads nothing and gets a
  308 to `…/a/b`. An upload, a removal or a rename gets 400.
- A test that an early build stored with U+0080 to U+009F in its name can still be read, accepted,
  removed and given another name, but takes no more uploads.

### The order of refusals
- A token's 401 or 403 comes before 400 `stray_query`, which applies to HEAD too and comes before 400
  for a bad body. Only then is a platform or a test looked up. The server library refuses some
  requests before `stray_query`, with its own error: an address that isn't valid HTTP, an ambiguous
  path, or a body that's too large.
- A removal or a patch of a node goes on to 404 `unknown_platform`, 409 `needs_root`, 409
  `name_taken`, 422 `unknown_parent` and 409 `cycle`. A `parent` that breaks the rule for names is a
  bad body, as it is when a node is added.
- A test's rename goes on to 400 `bad_test_name` for a new name that no upload could use, 404, and
  409 `name_taken`.

### Lists and settings
- A page of a list has 100 items, or up to 1,000 by `limit`. A `from` that isn't one of that list's
  gets the first page. Paging across a change to the tree skips and repeats nothing that remains.
- A read that names no test in its path ignores what it doesn't know in a query.
- The server doesn't start without both lists of tokens, or if they share a name or a token.
