# Fewest Expected Output Files

An HTTP store of expected test outputs. Platforms form a tree, and each uses its nearest ancestor's
file unless it has one itself. Test machines upload what they produced, and maintainers accept some
of it. The service then moves the test's files to where they take the fewest entries, without
changing what any other platform receives, and explains where each platform's answer comes from.

A node of the tree is a *platform*, or a *group* such as "all" or "mac", which no machine runs. A
group only holds files for the nodes below it. An *entry* is a file that sits on a node, or a mark
that says "no file", which keeps a platform from inheriting one that nobody accepted for it. A group
gets an entry only if that saves one, so a single platform's quirk stays on that platform.

## Running it

    stet build
    MAINTAINER_TOKENS=ann:[REDACTED] MACHINE_TOKENS=bot:[REDACTED] tmp/main

Each setting is a list of `name:token` pairs, separated by commas. `HOST` and `PORT` default to
127.0.0.1 and 8080, and the data is kept in the folder `DATA`, which defaults to `data`. Keep backups
of it, since data that's cut short after a crash may open with tests missing.

In another shell, make a tree, upload an output, and accept it for every platform:

    url=http://127.0.0.1:8080
    ann='Authorization: Bearer [REDACTED]'
    bot='Authorization: Bearer [REDACTED]'

    curl $url/platforms -H "$ann" --json '{"name":"all","kind":"group"}'
    curl $url/platforms -H "$ann" --json '{"name":"linux","parent":"all"}'
    curl $url/platforms -H "$ann" --json '{"name":"android","parent":"linux"}'
    curl $url/platforms -H "$ann" --json '{"name":"mac","parent":"all"}'
    curl $url/platforms -H "$ann" --json '{"name":"windows","parent":"all"}'

    curl -X PUT $url/actual/linux/css/box.html -H "$bot" --data-binary old
    hash=$(printf old | sha256sum | cut -c1-64)
    curl $url/accept -H "$ann" --json \
      '{"test":"css/box.html","sha256":"'$hash'","platforms":["linux","android","mac","windows"]}'

That takes one entry, at `all`. Now accept a new output for Linux alone:

    curl -X PUT $url/actual/linux/css/box.html -H "$bot" --data-binary new
    hash=$(printf new | sha256sum | cut -c1-64)
    curl $url/accept -H "$ann" --json '{"test":"css/box.html","sha256":"'$hash'","platforms":["linux"]}'
    curl $url/expected/android/css/box.html

Android still gets `old`, and the acceptance's reply says why (it's shortened here):

    {"test":"css/box.html",
     "entries":[{"at":"all","sha256":"cba0…"},{"at":"linux","sha256":"1150…"},{"at":"android","sha256":"cba0…"}],
     "platforms":[
      {"platform":"linux","sha256":"1150…","from":"linux","reason":"has its own file"},
      {"platform":"android","sha256":"cba0…","from":"android","reason":"has its own file"},
      {"platform":"mac","sha256":"cba0…","from":"all","reason":"inherits the file at all, its nearest ancestor with an entry"},
      …]}

### Download an output before you accept it

An acceptance doesn't look at the stored bytes. So an output that the disk has damaged or lost can be
accepted, with a 200, and **the good file that it replaces may be deleted for good.** Download an
output in full just before you accept it, since a download notices damage: it gets 503, or is cut
short.

    curl -f -o output $url/actual/PLATFORM/TEST && sha256sum output

Accept the hash that this prints. A download checks only checksums, which rare damage can pass, but
the hash is then wrong, and accepting it gets 409 `unknown_file`.

If a damaged output was accepted anyway, its platforms' downloads fail. To mend it, get the same bytes
again, as by running the test, and upload them for one of those platforms with a maintainer's token:

    curl -X PUT $url/actual/PLATFORM/TEST -H "$ann" --data-binary @output

That mends it for every platform and test that shares it, and drops any output of that test that was
waiting on that platform. The machine's own upload won't do, since one that matches stores nothing. If
you can't get those bytes, upload and accept a good file in their place.

### Renaming a test

When a test is renamed or moves to another folder, carry its files over in one request:

    curl -X PATCH $url/tests/css/box.html -H "$ann" --json '{"name":"layout/box.html"}'
    curl $url/expected/android/layout/box.html

The reply is the test's explanation. Each platform gets under the new name just what it got under the
old one, and the old name is as if it had never been used. There's no dry run.

Waiting outputs follow, with their uploader and time. If a machine has already uploaded one under the
new name, that takes the place of its platform's output from the old name, and stops waiting if it's
what the platform now expects.

A test with no expectation gets 404, even if outputs wait for it. If a platform already has a file
under the new name, and the rename would take it away, the reply is 409 `name_taken`. To replace that
test, first remove it with `DELETE /tests/TEST`, which drops its waiting outputs too.

### Retiring a platform

A removal can't be undone, so first ask what it would do:

    curl -X DELETE "$url/platforms/linux?dry_run=true" -H "$ann"
    {"entries_before":3,"entries_after":1,"tests_dropped":0,"outputs_dropped":0}

The first two numbers total every test's entries. The others count the tests that would be left with
no file on any platform, and the platform's waiting outputs. Leave the query off to do it:

    curl -X DELETE $url/platforms/linux -H "$ann"

Linux's files and waiting outputs go, and `android` moves up to `all` and still gets `old`. The root
can go only if it has at most one child. Moving and renaming have the same reply, and dry runs too,
so you can compare parents before you choose one:

    curl -X PATCH "$url/platforms/android?dry_run=true" -H "$ann" --json '{"parent":"mac"}'
    curl -X PATCH $url/platforms/mac -H "$ann" --json '{"name":"macos"}'

None of these changes what any remaining platform receives.

**Limits on size.** A removal or a move goes through every test in one change, and so does its dry
run. Reads go on meanwhile, and other writes wait. These times are for 100,000 tests:

| What the change does | Seconds | Extra memory |
|-|-|-|
| Renames a node | under 0.1 | little |
| Rewrites every test, in a tree of 7 nodes | 0.5 | 110 MB |
| The same, in a tree of 1,000 nodes | 2 to 3 | 110 MB |
| The same, with names of 1,000 bytes and 7 nodes | 2 to 3 | 600 MB |
| Leaves five million entries | 3 | 1.5 GB |
| Deletes 100,000 different files | 6 to 8 | 450 MB |

So it takes under ten seconds for up to about five million entries, or about 100,000 deleted files.
That's for one of the table's sizes at a time, since their times add up, and not for millions of
entries in tests with hundreds of different files each.

A change that needs over three quarters of the server's memory gets 507 `over_memory`, and one that
computes for 40 seconds gets 422 `over_cpu`. Neither changes anything. Then restart with more memory,
or move a group's children away one at a time before you remove it. Saving takes memory too, and a
change that runs out then gets 500 `unsure`. "If requests start to fail" says how to see whether it
happened. A dry run saves nothing, so it doesn't rule that out, or a disk or a store that's too full.

A platform with about a million different waiting outputs can't be removed until most of them are
cleared, by accepting them, uploading matches or removing their tests. After a removal deletes very
many files, their sender's uploads may wait or get 503, and should be retried.

Builds from before these routes can't serve data in which a node has been removed or moved.

### If requests start to fail

**Memory is short.** Each waiting output takes memory and never expires, so a machine that keeps
uploading under new names can fill it. The log warns once half of memory is used, and it counts as
full at three quarters. Every machine's new outputs are refused first, and other requests may follow:

| Reply | What can get it | What has changed |
|-|-|-|
| 507 `memory` | With memory full: an upload, an acceptance, adding a node, renaming a node, removing or moving a node and its dry run, renaming a test, or removing a test that's on very many platforms | Nothing |
| 507 `over_memory` | At any time: removing or moving a node, and its dry run, if that needs over three quarters of memory | Nothing |
| 503 `unavailable` | With memory nearly used up: a long list, a large explanation, removing or moving a node, or removing a test that's on very many platforms | Nothing |
| 500 `unsure` | Any write that runs out of memory as it starts, or while it's being saved. That's most likely for removing or moving a node, where a dry run that got 200 doesn't rule this out | All of the change, or none of it |

Running short never loses an expectation, or leaves half of a change. An expectation can still be
downloaded, and a stray test can still be removed, unless it's on very many platforms. With a name of
1,000 bytes, that's over about 100 at `STET_MEMORY=64M`, and at 1G even 1,000 is fine. When uploads
alone have filled memory, a short list and a stray test's removal work at the first try. Only after
acceptances have used the last of it may they need another. To recover:
- Restart with more memory. The limit is `STET_MEMORY`, as in `STET_MEMORY=4G`, or else the
  container's or the machine's.
- Or find the outputs and who sent them with `GET /actual`, using a small `limit`. Stop that machine,
  and remove its stray tests one at a time with `DELETE /tests/TEST`, leaving any that's refused for
  last. That removes a test's expectations too, so don't use it on a real test. Accepting the outputs
  isn't a way out, since an expectation takes memory too.

Then send the refused requests again. After a 500 `unsure`, first see whether the change happened:
restart with more memory, and look for the node and its parent in `GET /platforms`, or for another
write in `GET /tests/TEST` and `GET /actual`.

**Writes get 429 `too_many`.** That token has used 100,000 idempotency keys in the last day, and a
restart doesn't clear them. Leave the `Idempotency-Key` header off, or wait for the keys to be a day
old. To avoid it, give each busy machine its own name and token. A key's reply stays in memory for
that day, and an acceptance's is over 400 KB in the largest tree, so keys can lead to the 507 too.

**A download gets 503, or is cut short.** The disk may have damaged or lost the file. To mend it for
every test that shares it, upload the same bytes again with a maintainer's token. A machine's upload
mends it too, unless its platform already expects those bytes.

## Routes

| Route | Who | What it does |
|-|-|-|
| `GET /platforms` | anyone | Lists the tree's nodes, in the order in which they were added |
| `POST /platforms` | maintainer | Adds `{name, parent, kind}`. The root has no parent, and `kind` is `platform` unless it says `group` |
| `DELETE /platforms/NAME` | maintainer | Removes a platform or a group, whose children take its parent |
| `PATCH /platforms/NAME` | maintainer | Renames or moves it, by `{name, parent}` with either or both |
| `PUT /actual/PLATFORM/TEST` | machine or maintainer | Uploads an output, and returns `{sha256, matches}`. One that doesn't match the expectation waits for review |
| `GET /actual` | anyone | Lists the outputs that wait for review |
| `GET /actual/PLATFORM/TEST` | anyone | Downloads one of those |
| `POST /accept` | maintainer | Accepts `{test, sha256, platforms}`, and returns the explanation |
| `GET /expected/PLATFORM/TEST` | anyone | Downloads the file that the platform expects |
| `GET /tests` | anyone | Lists the tests that have an expectation, and how many entries each has |
| `GET /tests/TEST` | anyone | Explains a test's entries. A `sha256` of null means no file |
| `PATCH /tests/TEST` | maintainer | Renames a test to `{name}`, with its waiting outputs, and returns the explanation |
| `DELETE /tests/TEST` | maintainer | Removes a test's entries and its waiting outputs |
| `GET /healthz` | anyone | Says whether the server is up |

A test's name may have slashes, and the rest of it is percent-encoded in a path. So write `?` as
`%3F`, `#` as `%23` and `%` as `%25`: the test `a.html?v=1` is at `/tests/a.html%3Fv=1`. On a route
with TEST in its path, an unencoded `?` gets 400 `stray_query`, whatever follows it. The body of an
acceptance or a rename has the name as it is, with no percent-encoding.

Only the two routes with NAME have a dry run, which is written `?dry_run=true`. Any other query on a
write gets 400 `stray_query`, and a `DELETE` with any body but `{}` gets 400. NOTES.md has the order
of the refusals.

`GET /actual` and `GET /tests` take `prefix`, for how the name begins, `limit`, and `from`, which is
the last page's `next`. An error is `{"error": CODE, "message": …}`. A write that repeats an
`Idempotency-Key` header within a day is done only once. A dry run ignores that header.

## What's proved, and what's only tested

**Proved of every route,** including any that's added later (src/rules.stet):
- A platform's expectation changes only to the file that was accepted for it, to none when its test
  is removed, or by its test's rename. Nothing else changes it while the platform remains, whether
  that's rearranging, an upload, or adding, removing, moving or renaming a node.
- If a test's rename changes any expectation, every platform gets under the new name what it had under
  the old one. The old name keeps no entries, and no file under the new name is lost.
- Whenever a test's entries change, they're the fewest that give each platform its expectation. So are
  every test's after a node is removed or moved. Adding or renaming a node keeps them the fewest.
- A group has an entry only where inheriting what's above it would take more entries. Early builds
  didn't keep this rule, so a test that one of them stored may break it until it's next rearranged.
- The tree has at most one root and 1,000 nodes. No two nodes share a name, and a node keeps its kind.
- No output waits on a node that's gone.
- Only a caller with a maintainer's role changes the tree or an expectation.
- A file stays on record just as long as an entry or a waiting output needs it, under the hash that
  was worked out when it was uploaded.

All but the two about the number of entries are also checked on every change, which is refused if it
breaks one. Stored data isn't checked at startup, so these say that no change spoils data that was
sound, as a new server's is. That every parent exists and that there's no cycle isn't proved, but is
checked on every change to the tree.

**Proved of the functions that the routes call,** for each call that returns. "Refused only" is about
those functions. The server can still refuse any request for its token or its form, or for lack of
memory, disk or time.
- An acceptance gives its file to the platforms that it names. Every other platform, descendants
  included, keeps the file that it had, or keeps having none. No other test's entries change. It's
  refused just if a name isn't a platform's, or the test has no such file.
- A node is added with the name, kind and parent that were asked for, and starts with its parent's
  answers. It's refused only if the name is taken, the tree is full, or the parent is unknown or
  missing.
- Removing a node takes out that node and its waiting outputs, gives its children its parent, and
  leaves the other nodes and outputs alone. It's refused only for an unknown name, or a root with
  several children.
- Moving or renaming a node gives it the name and the parent that were asked for, and changes no other
  node and no output. Without a new parent, it changes no entry. It's refused only if the node or the
  parent is unknown, another node has the name, or the parent is the node or is below it.
- A test's rename gives each platform under the new name exactly the file that it had under the old
  one, or no file. No platform loses a file that it expected of any test, and no other test's entries
  or outputs change. With a valid new name, it's refused only if the test isn't stored, or an expected
  file would be lost.
- Waiting outputs follow a renamed test. One that already waits under the new name replaces its
  platform's output from the old name, and stops waiting if the platform now expects it. Each keeps
  its uploader and time. Renaming a test to the name that it has keeps them all.
- A download of an expectation picks the file of the named platform's own entry, or else of its
  nearest ancestor's.
- An upload waits for review just if it isn't what its platform expects. It stops waiting when it's
  accepted for that platform, and uploads, acceptances and removals leave the other waiting outputs
  alone. Removing a test leaves it no entries and no waiting outputs.
- An upload that waits for review, or that a maintainer sent, takes the place of any earlier copy of
  its bytes.
- An explanation has each platform once, with its real hash and the node that it comes from. Its
  `entries` has each of the test's entries once and no others, and looking up a platform's `from`
  there finds that platform's hash.

**Proved of `main`:** the store is opened with a quota of exactly 100 GiB and a million files for each
uploader, and with no limit on all of them together, or on the size of a change.

The proofs are about hashes and records, and not about HTTP or the bytes on disk. So they don't say
that a file can still be downloaded, and an acceptance doesn't check that. They take the server
library's word for its tables, its indexes and a caller's role.

**Only tested:**
- That the routes hand those functions what the request said, and send the right replies and bytes.
  A model that tries every arrangement checks this, with two tests that share their files. It also
  checks which of several equally good files a group takes, the order of an explanation, and the
  lists.
- The four numbers in the reply to a removal or a patch, that a test with no file left is dropped,
  and which refusal comes first. That a dry run gives the real reply, and that on every route a write
  that asks for one changes nothing.
- That a request reaches only the test whose whole name is in its path, or is refused and changes
  nothing. Each route is tried with names made of `?`, `#`, `;` and other parts that could be misread.
- That a rename allows just the names that an upload does, and that a test is stored just while some
  platform has a file for it.
- Signing in, the rules for names and hashes, an explanation's `reason`, pages, even across a change
  to the tree, and idempotency keys.
- That a file's bytes stay on the disk while they're needed, and are then deleted, and that an
  upload mends a damaged copy, even one that was accepted.
- That a download notices a copy that's lost, cut short or changed, including the last byte of the
  largest file (test/damage.stet). A change that keeps its checksum shows only in the download's hash.
- That the toolchain offers every module that the server imports (test/modules.stet).
- Races, in which three callers' replies have to be ones that taking turns would give, crashes, and
  a failing disk. That includes a change to the tree, or a test's rename, happening whole or not at
  all.
- That an early build's data opens. src/golden has a data folder that such a build wrote.
- The largest tree, a test's rename in it and the largest file, on the built server (test/limits.stet),
  and that one machine can store seventeen such files, which is over the library's default quota of
  1 GiB.
- That reshaping a tree of 100,000 tests that share a file takes under ten seconds, with 7 nodes and
  with 1,000 (test/retire.stet). The other sizes above were measured by hand.
- What a server with full memory refuses, that those refusals change nothing, and that more memory
  ends them (test/full_memory.stet), including the removal of a test that's on 300 platforms
  (test/wide_removal.stet). That a removal that's short of memory happens whole or not at all
  (test/short_memory.stet).

**Neither:** that a file counts against its uploader, and that an upload is refused once a quota is
full. Nothing here stores 100 GiB or a million files, so the counting is left to the server library.
