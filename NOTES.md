# Notes

## Open questions
- **Does every node of the tree receive a file?** SPEC.md speaks only of platforms. But if every
  node's bytes are fixed, a file that Linux, Mac and Windows share can never move up to their parent
  unless the parent wants it too. So a node may also be a *group*, which no machine runs and which
  receives nothing, and files move to groups when that saves entries. A tree without groups behaves
  exactly as SPEC.md reads.
- **Is having no expectation an expectation?** It's taken to be one. Accepting a new test's output
  for a parent leaves its children without a file, by an entry that says "no file". Such an entry
  counts like any other. To give the children the file too, name them in the same request.
- **May the tree be changed?** SPEC.md doesn't say. It can only grow: nothing is renamed, moved or
  removed. Moving or removing a platform would have to rearrange every test.
- **Who may read?** Anyone who can reach the server, since the project is open source.

## What must always hold
1. Rearranging never changes the bytes that any platform receives.
2. Accepting an output gives it to the platforms that I named, and leaves every other platform's
   expectation as it was, including their descendants'.
3. Each test has the smallest possible number of entries.
4. The explanation names the entry that a platform's answer really comes from.
5. Only a maintainer changes an expectation, and gets the very bytes that they reviewed.
6. An expected file is never lost, even if the server crashes.
