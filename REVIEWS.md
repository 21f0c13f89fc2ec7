# Reviews

## 2027-01-07, at 2e97a40
Two bugs, both seen in the built program. Originals are written as trace, amount, payment, and returns as trace, amount, reason. Decisions are written as the six cells that name a line, and the decision.

### Bug 1: after a kill, a collected decision is judged against files that came later
It can lose a recorded retry, and hide a later return.

1. Take in the originals `101,25.00,inv-1`, `201,80.00,inv-2` and `202,80.00,inv-2`, and the returns `101,25.00,R01` and `202,80.00,R02`. I added 200,000 other originals, to leave time for the kill.
2. Drop a decisions file with `re_present,inv-1,101,25.00,R01,2,retried` and `final_failure,inv-2,202,80.00,R02,0,close`. Start the matcher, and kill it as soon as that file is in working/decisions/.
3. Two seconds later, drop a batch that repeats `101,25.00,inv-1` with other line endings, and the return `201,80.00,R10`. Run with `--once`.
4. Decide `refused,inv-1,101,25.00,,,void`, and run again.

**The right answer** is what the same steps give without the kill. The `retried` is applied, so inv-1 is `presented_again`. inv-2's line is back for the new return, as `final_failure` with "2 of 2 came back". The decisions were collected in an earlier round than step 3's files, as the times in their names show. NOTES.md says that stopping at any moment loses nothing (rule 5), that no decision hides a return that comes after it (rule 8), and that a recorded retry counts exactly once (rule 9).

**What it did:** the `retried` is `ignored`, and inv-1 is `re_present` with 2 left, though its retry has gone out. inv-2 has no line, so the R10 return is never on the worklist.

### Bug 2: many small decisions files take minutes on a large ledger
Take in two million originals, with an R01 return for every thirtieth. Then drop 500 decisions files, each with one `no_retry` row, and run with `--once`. A script that saves a file for each payment settled by card could leave that many while the matcher is down.

**The right answer** is a few seconds. One file with 500 such rows took 1.9 s, and 500 return files of one row took 2.0 s.

**What it did:** it took 119 s, and no worklist is written until the round ends. 200 files in which every decision was blank took 36 s. This is the lesser bug, since it takes hundreds of files in one round.

### For the owner to decide
Each of these follows a rule as it's written, but could hurt. I saw each one. The first six can offer a retry that shouldn't be made.

1. **A late batch of an earlier try is taken for the recorded retry.** Take in `102,25.00,inv-1`, with R01 returns for 101 and 102, and mark inv-1 `retried`. Then the batch with `101,25.00,inv-1` comes, perhaps after being corrected. inv-1 is `re_present` with 1 left and "2 of 2 came back", though its third try is still out. That offers a fourth. Should a presentation whose return was here before the decision stand for the retry?
2. **Decisions go in after their round's other files, even ones that were dropped later.** So if the matcher isn't running, or is run with `--once`, bug 1's two results need no kill. Should they go by when they were dropped?
3. **A `retried` is ignored if the payment has come into doubt since the worklist was copied.** Once the repeated batch is void, the payment is `re_present` with all its retries. Only the log and decided.csv show it. Should `retried` suit a `needs_review` line?
4. **A second `retried` in a file with the same bytes is skipped.** After `retried` and `not_sent`, the same row saved the same way has just those bytes. The line stays `re_present`, decided.csv has no row for it, and only the log tells. The ticket keeps this rule. Should a skipped decisions file be listed?
5. **An old `not_sent` row can take back a later retry.** The line looks the same for both retries if the first had a lower trace number than the original. Dropping decided.csv into decisions/ also makes its decisions again: after `retried`, `not_sent` and `retried`, it took back the retry that had gone out.
6. **A final code doesn't stop a retry while its return is held, or its file is rejected.** With `103,25.00,R02` held for a retry whose batch is late, `not_sent` is applied and the payment is offered. So is a payment whose R02 came for a refused original's amount, once both of those lines are void.
7. **A retry that billing listed and didn't send can't be taken back,** so that money is never collected. This is the open question in NOTES.md.
8. **A decisions file in the wrong inbox can be taken in,** since it has the columns of a batch and of a return file. In batches/ it puts its payments in doubt, and in returns/ it adds a return for each row. It isn't rejected, and its decisions aren't made.
9. **A file that's cut short in an id or an amount is taken as whole.** When the whole batch follows, the rows that came twice put their payments in doubt. A decisions file that stops just before a decision reads as a blank one.

### What I tried, and found nothing in
- 1,500 generated histories of 14 runs each, with all five decisions, stale rows and several files to a round. Worklists and outcomes agreed with a model that I wrote for this review.
- About 18,000 odd payment ids, and as many reasons, each named from a copy of the worklist. About 50 odd files and file names: line endings, quotes, headers, the largest amount, and names that aren't UTF-8.
- 208 kills during `retried` and `not_sent` files, with no new files before the restart. Nothing was lost or counted twice.
- Watching through a link, with a second matcher, a file held open, an old worklist saved over the new one, and a pipe, a link and a folder in the inboxes. A slow reader of the log.
- README.md's recovery with `not_sent` in the history, ledgers that were cut short, changed, old or removed, and a ledger that the build before `not_sent` saved.
- Two million payments, 200,000 rows under one trace number or one payment, and 10,000 batch and return files at once. Each took under six seconds.

I didn't try a full disk, a power failure, a shared disk, a real spreadsheet, or files that the matcher may not read or move.

## 2027-01-07, second review, at 3786783
Three more bugs, all seen in the built program. The code is the same as above, so that review's two are still open. Rows are written as they are there.

### Bug 3: README.md's recovery takes in waiting files too early
A damaged ledger keeps the matcher from starting, so new files wait in the inboxes. The recovery doesn't mention them, and its first run takes them in. That can change a match, lose a recorded retry and hide a return. It takes no kill, unlike bug 1.

A match is changed:
1. Take in any batch, and back up the ledger.
2. Take in batches/2027-01-07.csv with `101,25.00,inv-1`, and the return `101,25.00,R02`. inv-1 is `final_failure`.
3. Damage the ledger. Drop batches/2027-01-08.csv with `101,25.00,inv-2`. The matcher says that the ledger is damaged.
4. Recover as README.md says: put back the copy, remove `tally`, move the files in done/ back, and run with `--once`.

**The right answer** is what it gives with no damage: inv-1 is `final_failure` and inv-2 is `refused`. A match is never changed (rule 1 in NOTES.md), and the first original with a trace number stands.

**What it did:** inv-1 is `refused`, and the R02 is matched to inv-2, which is `final_failure`. With the new batch named tuesday.csv, the answer was right.

A retry is lost, and a return is hidden:
1. Take in bug 1's five rows, without the 200,000 others, and back up the ledger.
2. Take in bug 1's decisions file. Both rows are `applied`.
3. Damage the ledger. Drop batches/tuesday.csv with `101,25.00,inv-1`, and returns/tuesday.csv with `201,80.00,R10`.
4. Recover as README.md says, going by the times in the names. Then decide `refused,inv-1,101,25.00,,,void`.

**The right answer** is again what it gives with no damage: inv-1 is `presented_again`, and inv-2 is back as `final_failure` with "2 of 2 came back" (rules 8 and 9).

**What it did:** the `retried` that had been `applied` is now `ignored`, and inv-1 is `re_present` with 2 left, though its retry has gone out. inv-2 has no line, so the R10 return is never on the worklist. Every run of the recovery exited with 0.

### Bug 4: a read-only worklist stops the watching matcher, and every restart
Run the matcher without root's right to override file modes.
1. Take in `101,25.00,inv-1` and `101,25.00,R01`, and leave the matcher watching.
2. Run `chmod 444 drop/worklist.csv`, as a clerk might so as not to save over it again.
3. Seven seconds later, drop the return `101,25.00,R02`.

**The right answer** is a new worklist, with inv-1 as `final_failure`. NOTES.md says that the watching matcher removes a worklist that "it may not read or save over". It does so if the bytes were changed too, and it does so for a read-only decided.csv.

**What it did:** it took the return in, and exited with 1 and "access is denied". Each restart did the same. All that time the worklist offered inv-1 as `re_present` with 2 left, though the ledger had its closed account (rule 3). A worklist that's unreadable, a link or a pipe when the watch begins stops it too, though the same line of NOTES.md says that those are removed.

### Bug 5: clearing a folder and making it again can stop the watching matcher
Start the matcher with 100 return files of one row. As soon as the first is in done/returns/, run Python's `shutil.rmtree` and then `os.mkdir` on that folder, as a script that empties it would.

**The right answer** is that it carries on. NOTES.md says that done/ may be cleared away at any moment, even in the middle of a round.

**What it did:** in 11 of 30 tries it exited with 1 and "no such file or folder", before it had listed those returns. Doing that over and over to rejected/ or decisions/ stopped it too. This is the least of the three: the next run listed all 100, and the slower `rm -rf` and `mkdir` from a shell didn't stop it in 30 tries.

### For the owner to decide
Each of these follows a rule as it's written, or has none, but could hurt. I saw each one. The first five can offer a retry that shouldn't be made.

10. **A `no_retry` that comes before the payment's batch is ignored.** The payment is offered once its batch and its return come, and the same file sent again is skipped. Should it be held, as an early return is?
11. **An old `void` row voids a later original.** Void a repeat of `101,25.00,inv-1`. Then it really goes out again under 101, and comes back. If the clerk adds to one sheet and drops it each day, the old row voids the new line, and inv-1 has 2 left again.
12. **A `retried` is ignored if the clerk's tool reformats a number,** as `"1,250.00"` or a `retries_left` of `2.0`. The line stays `re_present`, and only the log and decided.csv tell. Should such a row reject its file, or be on the worklist?
13. **A character that can't be seen is part of an id or a code.** A retry whose batch ended in `inv-1` and a Ctrl-Z came back R02, and inv-1 stayed `re_present`. `R01` with a no-break space after it is final for good, even once the right file has come. Should control characters reject a file?
14. **A file that keeps its temporary name is never mentioned.** With an R02 left in returns/bank.tmp, the payment is offered, and neither the log nor the worklist says that a file is there.
15. **A standing original that's wrong can't be put right.** After `101,52.00,inv-1`, the corrected `101,25.00,inv-1` is refused, and only that one can be made void. Its R01 stays `unmatched`, so the payment is never offered.
16. **With no backup, README.md's recovery can't be done in stages.** The matcher won't start without a ledger while done/ has the later files. The test of this moves done/ aside first, which README.md doesn't say.
17. **Large rejected files slow every worklist.** With twenty rejected batches of a million rows, each bad only in its last row, a changed worklist took 9 s to be written afresh, where five are promised. With five such files it took 3 s.

### What I tried, and found nothing in
- 758 runs of one round with a system call made to fail by strace: no space, a disk error, no more open files and no locks. The next run always gave the right worklist and decided.csv.
- 28 kinds of denied permission, link and deep folder, each with `--once`, at the start of a watch and during one. Apart from bug 4, the matcher carried on, or stopped with 1 and said why.
- About 5,900 removals or moves of done/, rejected/ and inboxes under a busy watcher, when nobody else made them again. 1,700 files that were opened for writing over and over as they were collected.
- A log that's closed, full or slow, four signals just after the ledger is saved, and kills in the middle of a save. No file was left behind by those kills, and a log that could be written had every match.
- About 40 odd files, such as ones with no header or with NUL bytes. A million columns, cells of 5 MB, 3,000 names with the same first 200 bytes, and 10,000 rejected files each took under ten seconds. Odd folder names and values of `--settle`.

I didn't try a power failure, a shared disk, a real spreadsheet, a sender who is another user, or a clock that goes back.
