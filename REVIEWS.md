# Reviews

## 2027-01-09, of 20228da (after "Rename a test")
**No bug found.**

### What I tried, on the built server
- 24 random runs of 400 steps against a model of my own, with uploads, acceptances, renames, removals,
  moves, dry runs and kills. After each step it compared every download, both lists, each output's
  uploader and time, and the number of entries with the fewest possible.
- About 70 odd names for a rename and an upload, including the longest. The two allow the same ones,
  and each allowed name could be read, paged through and renamed back.
- Bad bodies, strangers, the order of refusals, other lists' cursors, and idempotency keys that were
  reused for another request or after a kill.
- 25 kills during a stream of renames, 200 uploaders at once, uploads cut short, and stored files
  that were flipped, cut, lengthened or deleted. No wrong bytes were served as a whole file.
- Full memory, a removal that drops 100,000 different outputs (3 s), and trees of 1,000 nodes.

### For the owner to decide
I saw each of these. The documents allow them, or can be read to, but they could hurt a user.

1. **Asking for a dry run where there's none can destroy files.** `POST /accept?dry_run=true` really
   accepts, and the file that it replaces is deleted if nothing else needs it. `DELETE /tests/t` with
   the body `{"dry_run":true}` gets 204, and the test is gone. That body gets 400 on a platform's
   removal and on a rename. Should these two refuse it as well?
2. **An output that the disk has lost can be accepted, in place of a good file.** Linux expects
   `only`, and `newer` waits. Delete `newer`'s file from the data folder, and accept its hash. The
   reply is 200, Linux's download then gets 503, and accepting `only` again gets 409 `unknown_file`.
   A machine's upload of `newer` says `"matches":true`, and the download still gets 503.
3. **With memory full, the platform whose outputs filled it can't be removed.** With
   `STET_MEMORY=512M`, upload outputs with names of about 1,000 bytes on one platform until they get
   507 (about 150,000). `DELETE /platforms/NAME` and its dry run then get 507 `memory`, and change
   nothing. README.md says there that "removals still work", which held for a test's removal. It
   does warn of a 507 under "Limits on size", but gives its code as `over_memory`.
4. **A new platform under a group expects files that nobody accepted for it.** Accept `apple` for
   `mac-13` and `mac-14`, and add `mac-15` under `mac`. It gets `apple`, as NOTES.md says. So what it
   starts with depends on where the files happen to sit, and an upload that matches is never reviewed.
5. **"Under ten seconds for up to about five million entries" may not hold if tests have hundreds of
   different files each.** A removal took 0.12 s for 30 tests with 999 files each, which would be
   about 20 s at five million entries. With 50 files each and 949 groups, it would be about 9 s. Both
   are scaled up from small runs, and I didn't load that many entries.

NOTES.md's open question, about renaming onto a test that has files, still stands. That gets 409
`name_taken`, as it says.
