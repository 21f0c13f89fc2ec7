# Reviews

## 2027-01-07, at 2e97a40
Two bugs, both seen in the built program. Originals are written as trace, amount, payment, and returns as trace, amount, reason. Decisions are written as the six cells that name a line, and the decision.

### Bug 1: after a kill, a collected decision is judged against files that came later
It can lose a recorded retry, and hide a later return.

1. Take in the originals `101,25.00,inv-1`, `201,80.00,inv-2` and `202,80.00,inv-2`, and the returns `101,25.00,R01` and `202,80.00,R02`. I added 200,000 other originals, to leave time for the kill.
2. Drop a decisions file with `re_present,inv-1,101,25.00,R01,2,retried` and `final_failure,inv-2,202,80.00,R02,0,close`. Start the matcher, and kill it as soon as that file is in working/decisions/.
3. Two seconds later, drop a batch that repeats `101,25.00,inv-1` with other line endings, and the return `201,80.00,R10`. Run with `--once`.
4. Decide `refused,inv-1,101,25.00,,,void`, and run again.

**The right answer** is what the same steps give without the kill. The `retried` is applied, so inv-1 is `presented_again`. inv-2's line is back for the new return, as `final_failure` with "2 of 2 came back". The decisions were collected in an earlier round than step 3's files, as the times in their names show. NOTES.md says that stopping at any moment loses nothing (rule 5), that no decision hides a return that comes after it (rule 8), and that a recorded retry counts exactly once (rule 9).

**What it did:** the `retried` is `ignored`, and inv-1 is `re_present` with 2 left, though its retry has gone out. inv-2 has no line, so the R10 return is never on the worklist.

### Bug 2: many small decisions files take minutes on a large ledger
Take in two million originals, with an R01 return for every thirtieth. Then drop 500 decisions files, each with one `no_retry` row, and run with `--once`. A script that saves a file for each payment settled by card could leave that many while the matcher is down.

**The right answer** is a few seconds. One file with 500 such rows took 1.9 s, and 500 return files of one row took 2.0 s.

**What it did:** it took 119 s, and no worklist is written until the round ends. 200 files in which every decision was blank took 36 s. This is the lesser bug, since it takes hundreds of files in one round.

### For the owner to decide
Each of these follows a rule as it's written, but could hurt. I saw each one. The first six can offer a retry that shouldn't be made.

1. **A late batch of an earlier try is taken for the recorded retry.** Take in `102,25.00,inv-1`, with R01 returns for 101 and 102, and mark inv-1 `retried`. Then the batch with `101,25.00,inv-1` comes, perhaps after being corrected. inv-1 is `re_present` with 1 left and "2 of 2 came back", though its third try is still out. That offers a fourth. Should a presentation whose return was here before the decision stand for the retry?
2. **Decisions go in after their round's other files, even ones that were dropped later.** So if the matcher isn't running, or is run with `--once`, bug 1's two results need no kill. Should they go by when they were dropped?
3. **A `retried` is ignored if the payment has come into doubt since the worklist was copied.** Once the repeated batch is void, the payment is `re_present` with all its retries. Only the log and decided.csv show it. Should `retried` suit a `needs_review` line?
4. **A second `retried` in a file with the same bytes is skipped.** After `retried` and `not_sent`, the same row saved the same way has just those bytes. The line stays `re_present`, decided.csv has no row for it, and only the log tells. The ticket keeps this rule. Should a skipped decisions file be listed?
5. **An old `not_sent` row can take back a later retry.** The line looks the same for both retries if the first had a lower trace number than the original. Dropping decided.csv into decisions/ also makes its decisions again: after `retried`, `not_sent` and `retried`, it took back the retry that had gone out.
6. **A final code doesn't stop a retry while its return is held, or its file is rejected.** With `103,25.00,R02` held for a retry whose batch is late, `not_sent` is applied and the payment is offered. So is a payment whose R02 came for a refused original's amount, once both of those lines are void.
7. **A retry that billing listed and didn't send can't be taken back,** so that money is never collected. This is the open question in NOTES.md.
8. **A decisions file in the wrong inbox can be taken in,** since it has the columns of a batch and of a return file. In batches/ it puts its payments in doubt, and in returns/ it adds a return for each row. It isn't rejected, and its decisions aren't made.
9. **A file that's cut short in an id or an amount is taken as whole.** When the whole batch follows, the rows that came twice put their payments in doubt. A decisions file that stops just before a decision reads as a blank one.

### What I tried, and found nothing in
- 1,500 generated histories of 14 runs each, with all five decisions, stale rows and several files to a round. Worklists and outcomes agreed with a model that I wrote for this review.
- About 18,000 odd payment ids, and as many reasons, each named from a copy of the worklist. About 50 odd files and file names: line endings, quotes, headers, the largest amount, and names that aren't UTF-8.
- 208 kills during `retried` and `not_sent` files, with no new files before the restart. Nothing was lost or counted twice.
- Watching through a link, with a second matcher, a file held open, an old worklist saved over the new one, and a pipe, a link and a folder in the inboxes. A slow reader of the log.
- README.md's recovery with `not_sent` in the history, ledgers that were cut short, changed, old or removed, and a ledger that the build before `not_sent` saved.
- Two million payments, 200,000 rows under one trace number or one payment, and 10,000 batch and return files at once. Each took under six seconds.

I didn't try a full disk, a power failure, a shared disk, a real spreadsheet, or files that the matcher may not read or move.
