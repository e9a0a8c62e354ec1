# Reviews

## 2027-01-09, at 0edc14e

Two bugs, one of space and one of speed. No statement was lost, damaged or shown to the wrong caller.

### Bugs

**1. Deleting one 20 KB statement makes the archive 69 times as large.**
- Input: each file is the same 4,000 random bytes, then 16,000 random bytes that belong to its
  layout, then a line such as `Customer 17`. On a new archive, upload 5,000 of one layout, and then
  64 of another. /savings has `stored_bytes` 1,159,918, and no proposal is waiting. Delete the first
  statement, which is the base, and wait until every family has a representative.
- Right answer: about 1.2 MB still. The other 4,999 of that layout differ from each other by a few
  bytes, and SPEC.md asks for a well-chosen representative. NOTES.md lets one of the latest members
  found a family, but no owner would want a deletion to undo most of the savings. Without the 64,
  removing the base takes the archive from 133,880 bytes to 132,621.
- What it did: `stored_bytes` rose to 80,174,176, with no warning. Each of the 4,999 now takes about
  16,000 bytes, where it took about 23. A purge that removes just that base does the same. A
  proposal then appears, and the space comes back only if an administrator accepts it.

**2. After one large statement, a mailing of small ones takes minutes in place of seconds.**
- Input: text statements that each have a customer's line, 3 KB of heading, rows of transactions
  (56 bytes each, with a random date, reference and amount) and 17 KB of small print. On a new
  archive, upload one with 145,000 rows (8.1 MB, within the limit). Then upload 20,000 with 10 rows
  (21 KB each), eight at a time.
- Right answer: about 8 s. The same 20,000 took 7.6 s on an archive without the large one.
- What it did: it took 207 s. The large one stayed the base of them all, and no other was proposed,
  so later mailings have no way out but to delete it. Downloads took six times as long.
- It depends on the text. With random words for the heading and small print, a small statement
  joined the 8.1 MB one in 2 layouts of 20, so try several until /savings shows one family. With a
  1 MB statement first, that was 13 of 20, and uploads took about twice as long.

### For the owner to decide
README.md or NOTES.md allows each of these. I saw each happen, and each could hurt someone.
1. **Restoring a backup can destroy a held statement.** I copied the data during a purge of 8,000,
   and then placed a hold, which spared its statement. Started on the copy, the server finished the
   purge in 2 s, and deleted that one too. Should a restored purge wait for an administrator?
2. **Restoring a backup brings back a revoked key.** It downloaded its customer's statement again.
   README.md's steps for a restore don't mention keys.
3. **A misdirected statement that's held stays with the wrong customer.** Moving it to the right one
   gets 409 `held`, as does deleting it, and the wrong one can still download it. Releasing the hold
   to move it leaves all that the hold covered unprotected meanwhile. This is NOTES.md's open
   question.
4. **A crash leaves deletions out of the log.** A purge of 15,000 that was killed 29 times counted
   them all, but logged 14,552. Nothing names the other 448, for an auditor or after a restore.
5. **A move gets around two rules for administrators.** One can move a retained statement to 2001,
   and delete it with no `?correction=true`. One can also move any statement that isn't held to a
   made-up customer, download it with that customer's key, and move it back. Its real customer's key
   still works, so only the log shows it.
6. **A deleted statement's text stays on the disk for a while.** It was readable in the data folder
   five seconds after its deletion, so a backup that's taken then may have it.

### What I tried, and found right
All of it was through the built server.
- About 230,000 random uploads, deletions, moves, holds, purges, reviews and commands to proposals,
  with over 700 kills, against a plain model of the replies, lists, bytes, ranges and counts.
- Eight callers uploading, moving, deleting and downloading at once, during conversions and across
  20 kills. Each of 30 interrupted moves left its statement at just one path. Of 16 simultaneous
  moves of one statement, one succeeded.
- Most routes as a stranger, another customer and a mailer. Revoked keys, repeated idempotency keys,
  and another customer's cursor.
- The longest and oddest names, years 0000 and 9999, the last retained day, malformed JSON, repeated
  and malformed headers, 26 media types, ranges at each edge, an empty file and a body cut short.
- 8 MiB files that are repetitive, or have the most differences, as bases, successors and
  candidates, and 24 large uploads at once.
- A second server on the same data, and a table or journal cut short. Each refuses to start.

I didn't try a full disk, or a change of the clock.
