# Reviews

## 2027-01-09, of 20228da (after "Rename a test")
**No bug found.**

### What I tried, on the built server
- 24 random runs of 400 steps against a model of my own, with uploads, acceptances, renames, removals,
  moves, dry runs and kills. After each step it compared every download, both lists, each output's
  uploader and time, and the number of entries with the fewest possible.
- About 70 odd names for a rename and an upload, including the longest. The two allow the same ones,
  and each allowed name could be read, paged through and renamed back.
- Bad bodies, strangers, the order of refusals, other lists' cursors, and idempotency keys that were
  reused for another request or after a kill.
- 25 kills during a stream of renames, 200 uploaders at once, uploads cut short, and stored files
  that were flipped, cut, lengthened or deleted. No wrong bytes were served as a whole file.
- Full memory, a removal that drops 100,000 different outputs (3 s), and trees of 1,000 nodes.

### For the owner to decide
I saw each of these. The documents allow them, or can be read to, but they could hurt a user.

1. **Asking for a dry run where there's none can destroy files.** `POST /accept?dry_run=true` really
   accepts, and the file that it replaces is deleted if nothing else needs it. `DELETE /tests/t` with
   the body `{"dry_run":true}` gets 204, and the test is gone. That body gets 400 on a platform's
   removal and on a rename. Should these two refuse it as well?
2. **An output that the disk has lost can be accepted, in place of a good file.** Linux expects
   `only`, and `newer` waits. Delete `newer`'s file from the data folder, and accept its hash. The
   reply is 200, Linux's download then gets 503, and accepting `only` again gets 409 `unknown_file`.
   A machine's upload of `newer` says `"matches":true`, and the download still gets 503.
3. **With memory full, the platform whose outputs filled it can't be removed.** With
   `STET_MEMORY=512M`, upload outputs with names of about 1,000 bytes on one platform until they get
   507 (about 150,000). `DELETE /platforms/NAME` and its dry run then get 507 `memory`, and change
   nothing. README.md says there that "removals still work", which held for a test's removal. It
   does warn of a 507 under "Limits on size", but gives its code as `over_memory`.
4. **A new platform under a group expects files that nobody accepted for it.** Accept `apple` for
   `mac-13` and `mac-14`, and add `mac-15` under `mac`. It gets `apple`, as NOTES.md says. So what it
   starts with depends on where the files happen to sit, and an upload that matches is never reviewed.
5. **"Under ten seconds for up to about five million entries" may not hold if tests have hundreds of
   different files each.** A removal took 0.12 s for 30 tests with 999 files each, which would be
   about 20 s at five million entries. With 50 files each and 949 groups, it would be about 9 s. Both
   are scaled up from small runs, and I didn't load that many entries.

NOTES.md's open question, about renaming onto a test that has files, still stands. That gets 409
`name_taken`, as it says.

## 2027-01-09, of 4d483c1 (the same code, looking where the review above didn't)
**Three small bugs, all at the limits of memory or size.** Each is an answer or a time that README.md
or NOTES.md rules out. In none of them did I see a file lost, or a wrong one served.

### Bugs, worst first
1. **With memory full, acceptances are refused too.**
   - *Input:* start with `STET_MEMORY=256M` and the ticket's tree. Accept a file for `real` on `linux`,
     and upload `w` for it on `windows`. On `linux`, upload `oN` for the tests
     `stray/run-7/css/some/folder/test-N.html` until they get 507 (about 228,000). Accept those for
     `linux`, one at a time, and then accept `w`.
   - *Right:* 200. README.md says that "reads, acceptances and removals still work" then, and gives
     accepting as a way to stop outputs waiting.
   - *Seen:* after about 42,000 acceptances, they got 507 `memory`, and so did `w`'s, which worked 20 s
     later. With names of 900 bytes and 997 nodes, the 507s began after about 8,000, and
     `GET /actual?limit=1000` then got 503.
2. **A removal that runs short of memory can get 500, and be told that it may have been done.**
   - *Input:* under the root group `all`, add 50 platforms, and a group `g` with 50 more. For each of
     100,000 tests, accept a file of its own for all of `g`'s platforms. With `STET_MEMORY=2400M`, send
     `DELETE /platforms/g`, which would leave five million entries.
   - *Right:* 200, or else 507 `over_memory`, which README.md gives for a change that needs too much
     memory, and says changes nothing.
   - *Seen:* the dry run got 200. The removal got 500 `unsure`, "it may have been done, so check before
     you try again". It hadn't been, before or after a restart. That also happens at 2200M and 2600M,
     while 2100M gets the 507 and 2800M works.
3. **A removal can take over ten seconds within the sizes that README.md gives.**
   - *Input:* bug 2's tree and tests, with no limit on memory, and names of about 1,000 bytes. Add 898
     platforms under one of the first 50, which makes 1,000 nodes. Remove `g`, and then three of its
     platforms, 15 s apart. None of that deletes a file.
   - *Right:* under ten seconds each, which NOTES.md promises for up to about five million entries.
   - *Seen:* 11.3, 13.4, 9.4 and 11.1 s, on four cores with no other load. With short names, removing one
     of those platforms took 9 to 11 s, and removing one that also deleted 100,000 files took 15 s. So
     the times in README.md's table add up when one change has several of those sizes.

### For the owner to decide
1. **A platform with a million different waiting outputs can't be removed.** One machine's quota allows
   that many. `DELETE /platforms/NAME` ran for 42 s, and got 422 `over_cpu`. README.md
   warns of that, but its two cures are more memory and moving children, and neither fits. What's left
   is a request for each test, or more uploads.
2. **After a large removal, the machine that sent its files can't upload for a while.** The server
   library holds that machine's uploads until the files are off the disk. After 100,000 files, the next
   upload waited 13 s. After 200,000, one that matched waited 20 s and got 503, while another machine's
   went straight through. Should README.md say so, and that machines should retry?
3. **A journal that's cut short after a crash opens with part of the data.** Kill the server after 20
   acceptances, and cut `state.1` in half. It starts with 8 tests, and the log says only that a few
   bytes were removed. After a clean stop, it refuses a cut journal. This is the library's way of
   starting, but README.md says nothing about backups, or about `DATA_THERE=1`.

### What else I tried, on the built server
- Uploads that were compressed, multipart, partial, chunked or a byte too large, and one key with two
  bodies. Ranges and conditional reads across an acceptance, absolute addresses, odd prefixes and odd
  lists of tokens.
- Slow downloads of up to 64 MiB while their file was replaced or removed. Uploads during which their
  platform was renamed or removed, their bytes were accepted, or the server was told to stop.
- A million files from one machine, which README.md lists as neither proved nor tested. The next gets
  507, even after a restart (6 s), while matches, replacements and other machines' uploads still work.
  I didn't try 100 GiB.
- Each of the store's own files cut, emptied, flipped or deleted, two servers on one folder, folders
  reached through links, and a limit on file size in place of a full disk.
- 19 callers for a minute, uploading, accepting, moving, renaming and downloading four shared files.
  All 46,000 downloads matched their expectation or their hash, and just four files were left on disk.
- Removals that would leave 50 million entries. They got 507, or 503 with 16 GB, and changed nothing.
