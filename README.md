# Fewest Expected Output Files

This is an HTTP service for a project that keeps an expected output file for each test, where some
platforms need a file of their own. Test machines upload what they produced, and maintainers accept
some of it. The service then moves the test's files to where they take the fewest entries, without
changing what any other platform receives, and explains where each platform's answer comes from.

Platforms form a tree, and each uses its nearest ancestor's file unless it has one itself. A node of
the tree is a *platform*, or a *group* such as "all", which no machine runs and which only holds files
for the nodes below it. An *entry* is a file that sits on a node, or a mark that says "no file", which
keeps a platform from inheriting one that nobody accepted for it.

## Starting the server

```sh
stet build
MAINTAINER_TOKENS=ann:[REDACTED] MACHINE_TOKENS=bot:[REDACTED] tmp/main
```

Each setting is a list of `name:token` pairs, separated by commas. `HOST` and `PORT` default to
127.0.0.1 and 8080, and the data is kept in the folder `DATA`, which defaults to `data`. Keep backups
of it, since data that's cut short after a crash may open with tests missing.

## An example

Run these commands in order, in another shell, against a new server. They need curl 7.82 or later.
First the maintainer, Ann, makes a tree:

```sh
url=http://127.0.0.1:8080
ann='Authorization: Bearer [REDACTED]'
bot='Authorization: Bearer [REDACTED]'

curl $url/platforms -H "$ann" --json '{"name":"all","kind":"group"}'
curl $url/platforms -H "$ann" --json '{"name":"linux","parent":"all"}'
curl $url/platforms -H "$ann" --json '{"name":"android","parent":"linux"}'
curl $url/platforms -H "$ann" --json '{"name":"mac","parent":"all"}'
curl $url/platforms -H "$ann" --json '{"name":"windows","parent":"all"}'
```

A test machine uploads what the test `css/box.html` produced on Linux. Ann lists the outputs that wait
for review, downloads this one, and accepts it by its hash for every platform:

```sh
curl -X PUT $url/actual/linux/css/box.html -H "$bot" --data-binary old

curl $url/actual
curl -f -o output $url/actual/linux/css/box.html && hash=$(sha256sum output | cut -c1-64)
curl $url/accept -H "$ann" --json \
  '{"test":"css/box.html","sha256":"'$hash'","platforms":["linux","android","mac","windows"]}'
```

That takes one entry, at `all`. Later the output changes, and she accepts it for Linux alone:

```sh
curl -X PUT $url/actual/linux/css/box.html -H "$bot" --data-binary new

curl $url/actual
curl -f -o output $url/actual/linux/css/box.html && hash=$(sha256sum output | cut -c1-64)
curl $url/accept -H "$ann" --json '{"test":"css/box.html","sha256":"'$hash'","platforms":["linux"]}'
curl $url/expected/android/css/box.html
```

Android still gets `old`, and the acceptance's reply says why. It's shortened here:

```json
{"test":"css/box.html",
 "entries":[{"at":"all","sha256":"cba0…"},{"at":"linux","sha256":"1150…"},{"at":"android","sha256":"cba0…"}],
 "platforms":[
  {"platform":"linux","sha256":"1150…","from":"linux","reason":"has its own file"},
  {"platform":"android","sha256":"cba0…","from":"android","reason":"has its own file"},
  {"platform":"mac","sha256":"cba0…","from":"all","reason":"inherits the file at all, its nearest ancestor with an entry"},
  …]}
```

### Always download an output before you accept it

An acceptance doesn't look at the stored bytes. So it accepts an output that the disk has damaged or
lost, and **the good file that it replaces may be deleted for good.** Download the output in full just
before, and accept the hash of what you got, as Ann did. A damaged download gets 503 or is cut short.
Rare damage passes that check, but its hash is then wrong, and gets 409 `unknown_file`.

If a damaged output was accepted anyway, its platforms' downloads fail. To mend it, get the same bytes
again, as by running the test, and upload them for one of those platforms with a maintainer's token:

```sh
curl -X PUT $url/actual/linux/css/box.html -H "$ann" --data-binary @output
```

### Renaming a test

```sh
curl -X PATCH $url/tests/css/box.html -H "$ann" --json '{"name":"layout/box.html"}'
curl $url/expected/android/layout/box.html
```

Each platform gets under the new name just what it got under the old one, and the old name is as if it
had never been used. Waiting outputs follow, with their uploader and time.

A test with no expectation gets 404, even if outputs wait for it. If the rename would take away a file
that a platform has under the new name, it gets 409 `name_taken`. To replace that test, remove it first.

### Removing, moving or renaming a platform

A removal can't be undone, so first ask what it would do:

```sh
curl -X DELETE "$url/platforms/linux?dry_run=true" -H "$ann"
```
```json
{"entries_before":3,"entries_after":1,"tests_dropped":0,"outputs_dropped":0}
```

The first two numbers total every test's entries. The others count the tests that would be left with
no file on any platform, and the platform's waiting outputs. Leave the query off to do it:

```sh
curl -X DELETE $url/platforms/linux -H "$ann"
```

Linux's files and waiting outputs go, and `android` moves up to `all` and still gets `old`. The root
can go only if it has at most one child. A node that's moved or renamed keeps its files and waiting
outputs. Those changes have the same reply, and dry runs too:

```sh
curl -X PATCH "$url/platforms/android?dry_run=true" -H "$ann" --json '{"parent":"mac"}'
curl -X PATCH $url/platforms/mac -H "$ann" --json '{"name":"macos"}'
```

## Routes

| Route | Who | What it does |
|-|-|-|
| `GET /platforms` | anyone | Lists the tree's nodes, in the order in which they were added |
| `POST /platforms` | maintainer | Adds `{name, parent, kind}`. The root has no parent, and `kind` is `platform` unless it says `group` |
| `DELETE /platforms/NAME` | maintainer | Removes a platform or a group, whose children take its parent |
| `PATCH /platforms/NAME` | maintainer | Renames or moves it, by `{name, parent}` with either or both |
| `PUT /actual/PLATFORM/TEST` | machine or maintainer | Uploads an output, and returns `{sha256, matches}`. One that doesn't match the expectation waits for review |
| `GET /actual` | anyone | Lists the outputs that wait for review |
| `GET /actual/PLATFORM/TEST` | anyone | Downloads one of those |
| `POST /accept` | maintainer | Accepts `{test, sha256, platforms}`, and returns the explanation |
| `GET /expected/PLATFORM/TEST` | anyone | Downloads the file that the platform expects |
| `GET /tests` | anyone | Lists the tests that have an expectation, and how many entries each has |
| `GET /tests/TEST` | anyone | Explains a test's entries. A `sha256` of null means no file |
| `PATCH /tests/TEST` | maintainer | Renames a test to `{name}`, with its waiting outputs, and returns the explanation |
| `DELETE /tests/TEST` | maintainer | Removes a test's entries and its waiting outputs |
| `GET /healthz` | anyone | Says whether the server is up |

A test's name may have slashes, and the rest of it is percent-encoded in a path, so the test
`a.html?v=1` is at `/tests/a.html%3Fv=1`. On a route with TEST in its path, an unencoded `?` gets 400
`stray_query`, whatever follows it. In a body, write the name as it is.

Only the two routes with NAME have a dry run, which is written `?dry_run=true`, and gets the reply or
the refusal that the real request would. Any other query on a write gets 400 `stray_query`, and a
`DELETE` with any body but `{}` gets 400.

`GET /actual` and `GET /tests` take `prefix`, for how the name begins, `limit`, and `from`, which is
the last page's `next`. An error is `{"error": CODE, "message": …}`. A write that repeats an
`Idempotency-Key` header within a day is done only once, and a dry run ignores that header. NOTES.md
has the finer rules.

## What's proved, and what's only tested

**These are proved of every route,** including any that's added later:
- While a platform remains, its expectation changes only to the file that was accepted for it, to none
  when its test is removed, or by its test's rename. A rename that changes one gives every platform
  what it had under the old name, leaves that name no entries, and loses no file under the new one.
- A test's entries are the fewest possible whenever they change, and after a node is removed or moved.
  Adding or renaming a node keeps them the fewest.
- A group has an entry only where inheriting would take more entries. A test that an early build
  stored may break this rule until it's next rearranged.
- The tree has at most one root and 1,000 nodes. No two nodes share a name, a node keeps its kind, and
  no output waits on a node that's gone.
- Only a caller with a maintainer's role changes the tree or an expectation.
- A file stays on record just as long as an entry or a waiting output needs it, under the hash that
  was worked out when it was uploaded.

All but the two about the number of entries are also checked on every change. That every parent exists
and that there's no cycle isn't proved, but is checked on every change to the tree. Stored data isn't
checked at startup, so the proofs say that no change spoils data that was sound.

**These are proved of the functions that the routes call,** for each call that returns. The server can
still refuse any request for its token or its form, or for lack of memory, disk or time.
- An acceptance gives its file to the platforms that it names, and changes no other platform's answer
  and no other test's entries. It's refused just if a name isn't a platform's, or the test has no such
  file.
- A download of an expectation picks the file of the platform's own entry, or else of its nearest
  ancestor's.
- An explanation has each of the test's entries once, and each platform once, with its real hash and
  the entry that it comes from.
- An upload waits for review just if it isn't what its platform expects, and stops waiting when it's
  accepted for that platform. Uploads, acceptances and removals leave other waiting outputs alone. An
  upload that waits, or that a maintainer sent, takes the place of any earlier copy of its bytes.
- Removing a test leaves it no entries and no waiting outputs.
- A test's rename carries over each platform's answer and waiting output, loses no expected file, and
  changes no third test. An output that already waits under the new name replaces the old name's, keeps
  its uploader and time, and stops waiting if it's now expected. Renaming a test to its own name keeps
  its files and outputs. With a valid new name, a rename is refused only if the test isn't stored, or an
  expected file would be lost.
- A node is added as asked, and starts with its parent's answers. It's refused only if the name is
  taken, the tree is full, or the parent is unknown or missing.
- Removing a node takes out just that node and its waiting outputs, and gives its children its parent.
  It's refused only for an unknown name, or a root with several children.
- A node is moved or renamed as asked, and no other node or output changes. Without a new parent, no
  entry does. It's refused only if the node or the parent is unknown, another node has the name, or the
  parent is the node or is below it.

It's also proved that the store is opened with the quotas given under "Limits", and with no limit on
all files together or on the size of a change.

The proofs are about hashes and records, and not about HTTP or the bytes on disk, so they don't say
that a file can still be downloaded. They take the server library's word for its tables, its indexes
and a caller's role.

**These are only tested:**
- The routes hand those functions what the request said, and send the right replies and bytes. A model
  that tries every arrangement checks this, along with the lists, the order of an explanation, and
  which of several equally good files a group takes.
- A change to the tree reports the right four numbers, and a test is stored just while some platform
  has a file for it. A dry run gives the real reply, and a write that asks for one changes nothing.
- A request reaches only the test whose whole name is in its path, or is refused and changes nothing.
  A rename allows just the names that an upload does.
- Signing in, the rules for names and hashes, the order of refusals, an explanation's `reason`, paging
  and idempotency keys work as described.
- A file's bytes stay on the disk while they're needed, and are then deleted. A download notices a
  damaged copy, or else shows it in its hash, and an upload mends it.
- Callers who race get replies that taking turns would give. Despite crashes and a failing disk, an
  acceptance, a change to the tree or a test's rename happens whole or not at all.
- An early build's data opens, and the toolchain offers every module that the server imports.
- The built server runs the example above, takes the largest tree and the largest file, and reshapes a
  tree of 7 or of 1,000 nodes in under ten seconds with 100,000 tests that share a file. The other sizes
  below were measured by hand.
- When memory is short, the server refuses requests and recovers as described below.

It's neither proved nor tested that a file counts against its uploader, or that a full quota refuses an
upload. That's left to the server library.

## Limits

The tree has at most 1,000 nodes, and a file at most 64 MiB. Each uploader may store 100 GiB and a
million files.

Removing or moving a node goes through every test in one change, and so does its dry run. Reads go on
meanwhile, and other writes wait. These times are for 100,000 tests:

| What the change does | Seconds | Extra memory |
|-|-|-|
| Renames a node | under 0.1 | little |
| Rewrites every test, in a tree of 7 nodes | 0.5 | 110 MB |
| The same, in a tree of 1,000 nodes | 2 to 3 | 110 MB |
| The same, with names of 1,000 bytes and 7 nodes | 2 to 3 | 600 MB |
| Leaves five million entries | 3 | 1.5 GB |
| Deletes 100,000 different files | 6 to 8 | 450 MB |

So it takes under ten seconds for up to about five million entries, or about 100,000 deleted files.
That's for one of these sizes at a time, since their times add up, and not for millions of entries in
tests with hundreds of different files each.

A change that needs too much memory gets 507 `over_memory`, and one that computes for 40 seconds gets
422 `over_cpu`. Neither changes anything. Restart with more memory, or move a group's children away one
at a time before you remove it. A dry run saves nothing, so the real request may still run out of
memory or disk while it's being saved.

A platform with about a million different waiting outputs can't be removed until most of them are
cleared, by accepting them, uploading matches or removing their tests. After a removal deletes very
many files, their sender's uploads may wait or get 503, and should be retried.

A build that has no route for removing a node can't serve data in which one has been removed or moved.

## If requests start to fail

### Memory is short

Each waiting output takes memory and never expires, so a machine that keeps uploading under new names
can fill it. The log warns once half of memory is used, and it counts as full at three quarters. Every
machine's new outputs are refused first, and other requests may follow:

| Reply | What can get it | What has changed |
|-|-|-|
| 507 `memory` | With memory full: an upload, an acceptance, adding a node, renaming a node, removing or moving a node and its dry run, renaming a test, or removing a test that's on very many platforms | Nothing |
| 507 `over_memory` | At any time: removing or moving a node, and its dry run, if that needs over three quarters of memory | Nothing |
| 503 `unavailable` | With memory nearly used up: a long list, a large explanation, removing or moving a node, or removing a test that's on very many platforms | Nothing |
| 500 `unsure` | Any write that runs out of memory as it starts, or while it's being saved. That's most likely for removing or moving a node, where a dry run that got 200 doesn't rule this out | All of the change, or none of it |

Running short never loses an expectation, or leaves half of a change. You can still download an
expectation, read a short list, and remove a stray test unless it's on very many platforms. With a name
of 1,000 bytes, that's over about 100 at `STET_MEMORY=64M`, and at 1G even 1,000 is fine. When uploads
alone have filled memory, these work at the first try. Only after acceptances have used the last of it
may a list or a removal need another try.

There are two ways to recover:
- Restart with more memory. The limit is `STET_MEMORY`, as in `STET_MEMORY=4G`, or else the
  container's or the machine's.
- Find the outputs and who sent them with `GET /actual`, using a small `limit`. Stop that machine, and
  remove its stray tests one at a time with `DELETE /tests/TEST`, leaving any that's refused for last.
  That removes a test's expectations too, so don't use it on a real test. Accepting the outputs isn't a
  way out, since an expectation takes memory too.

Then send the refused requests again. After a 500 `unsure`, first restart with more memory, and see in
`GET /platforms`, `GET /tests/TEST` or `GET /actual` whether the change happened.

### Writes get 429 `too_many`

That token has used 100,000 idempotency keys in the last day, and a restart doesn't clear them. Leave
the header off, or wait for the keys to be a day old. To avoid this, give each busy machine its own
name and token. A key's reply stays in memory for that day, and an acceptance's is over 400 KB in the
largest tree, so keys can fill memory too.

### A download gets 503, or is cut short

The disk may have damaged or lost the file. Upload the same bytes again with a maintainer's token, which
mends it for every platform and test that shares it. Like any upload, that takes the place of the output
that was waiting there. A machine's upload mends it too, unless its platform already expects those
bytes, since a machine's match stores nothing. If you can't get the bytes, upload and accept a good file
in their place.
