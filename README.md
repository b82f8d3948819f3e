# Fewest Expected Output Files

An HTTP store of expected test outputs. Platforms form a tree, and each uses its nearest ancestor's
file unless it has one itself. Test machines upload what they produced, and maintainers accept some
of it. The service then moves the test's files to where they take the fewest entries, without
changing what any other platform receives, and explains where each platform's answer comes from.

A node of the tree is a *platform*, or a *group* such as "all" or "mac", which no machine runs. A
group only holds files for the nodes below it. An *entry* is a file that sits on a node, or a mark
that says "no file", which keeps a platform from inheriting one that nobody accepted for it. A group
gets an entry only if that saves one, so a single platform's quirk stays on that platform.

## Running it

    stet build
    MAINTAINER_TOKENS=ann:[REDACTED] MACHINE_TOKENS=bot:[REDACTED] tmp/main

Each setting is a list of `name:token` pairs, separated by commas. `HOST` and `PORT` default to
127.0.0.1 and 8080, and the data is kept in the folder `DATA`, which defaults to `data`.

In another shell, make a tree, upload an output, and accept it for every platform:

    url=http://127.0.0.1:8080
    ann='Authorization: Bearer [REDACTED]'
    bot='Authorization: Bearer [REDACTED]'

    curl $url/platforms -H "$ann" --json '{"name":"all","kind":"group"}'
    curl $url/platforms -H "$ann" --json '{"name":"linux","parent":"all"}'
    curl $url/platforms -H "$ann" --json '{"name":"android","parent":"linux"}'
    curl $url/platforms -H "$ann" --json '{"name":"mac","parent":"all"}'
    curl $url/platforms -H "$ann" --json '{"name":"windows","parent":"all"}'

    curl -X PUT $url/actual/linux/css/box.html -H "$bot" --data-binary old
    hash=$(printf old | sha256sum | cut -c1-64)
    curl $url/accept -H "$ann" --json \
      '{"test":"css/box.html","sha256":"'$hash'","platforms":["linux","android","mac","windows"]}'

That takes one entry, at `all`. Now accept a new output for Linux alone:

    curl -X PUT $url/actual/linux/css/box.html -H "$bot" --data-binary new
    hash=$(printf new | sha256sum | cut -c1-64)
    curl $url/accept -H "$ann" --json '{"test":"css/box.html","sha256":"'$hash'","platforms":["linux"]}'
    curl $url/expected/android/css/box.html

Android still gets `old`, and the acceptance's reply says why (it's shortened here):

    {"test":"css/box.html",
     "entries":[{"at":"all","sha256":"cba0…"},{"at":"linux","sha256":"1150…"},{"at":"android","sha256":"cba0…"}],
     "platforms":[
      {"platform":"linux","sha256":"1150…","from":"linux","reason":"has its own file"},
      {"platform":"android","sha256":"cba0…","from":"android","reason":"has its own file"},
      {"platform":"mac","sha256":"cba0…","from":"all","reason":"inherits the file at all, its nearest ancestor with an entry"},
      …]}

## Routes

| Route | Who | What it does |
|-|-|-|
| `GET /platforms` | anyone | Lists the tree |
| `POST /platforms` | maintainer | Adds `{name, parent, kind}`. The root has no parent, and `kind` is `platform` unless it says `group` |
| `PUT /actual/PLATFORM/TEST` | machine or maintainer | Uploads an output, and returns `{sha256, matches}`. One that doesn't match the expectation waits for review |
| `GET /actual` | anyone | Lists the outputs that wait for review |
| `GET /actual/PLATFORM/TEST` | anyone | Downloads one of those |
| `POST /accept` | maintainer | Accepts `{test, sha256, platforms}`, and returns the explanation |
| `GET /expected/PLATFORM/TEST` | anyone | Downloads the file that the platform expects |
| `GET /tests` | anyone | Lists the tests that have an expectation, and how many entries each has |
| `GET /tests/TEST` | anyone | Explains a test's entries. A `sha256` of null means no file |
| `DELETE /tests/TEST` | maintainer | Removes a test's entries and its waiting outputs |
| `GET /healthz` | anyone | Says whether the server is up |

A test's name may have slashes. `GET /actual` and `GET /tests` take `prefix`, for how the name
begins, `limit`, and `from`, which is the last page's `next`. An error is
`{"error": CODE, "message": …}`. A write that repeats an `Idempotency-Key` header is done only once.

## What's proved, and what's only tested

**Proved,** for every tree and every set of entries, of each call that returns:
- An acceptance gives the chosen platforms the file. Every other platform, descendants included,
  keeps the file that it had, or keeps having none. No other test's entries change.
- After it, no other entries that give every platform the same answers are fewer.
- After it, a group has an entry only where inheriting what's above it would take more entries.
- Adding a node changes no other node's answer. Entries that were the fewest still are, and if no
  group could do without its entry, none can afterward.
- A platform's expected hash is its own entry's, or else its nearest ancestor's.
- An explanation covers every platform, with its real hash and the node that it comes from.

The proofs are about hashes, and take the store's word for its tables.

**Checked on every change,** and refused otherwise: only a maintainer changes the tree or an
expectation, the tree only grows, and a file is stored under its own hash for just as long as
something uses it.

**Only tested:** that the routes pass the right names and hashes to the proved code and send the
right bytes, and which of several equally good files a group takes, all of which is compared with a
model that tries every arrangement; signing in; which outputs wait for review and can be accepted;
an explanation's `reason` and `entries`; lists and removal; and what happens in races, in crashes
and on a failing disk. test/run.stet runs the built server with the largest tree and the largest
file.
