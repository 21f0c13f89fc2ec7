# Returned Payment Matcher
Watches a drop folder for batches of outgoing payments and for the bank's files of returned items, and takes both in at once. It pairs each return with its original, works out whether the payment may be presented again, and keeps a worklist for the clerk, who records decisions in a third inbox.

## Running it
Build it with `stet build`, which writes tmp/main. Then:

    mkdir -p drop/batches drop/returns
    printf 'trace,amount,payment\n101,25.00,inv-1\n102,80.00,inv-2\n' > drop/batches/monday.csv
    printf 'trace,amount,reason\n101,25.00,R01\n102,80.00,R02\n103,9.99,R01\n' > drop/returns/bank.csv
    tmp/main drop --once
    cut -d, -f1-7 drop/worklist.csv

prints

    status,payment,trace,amount,reason,retries_left,note
    re_present,inv-1,101,25.00,R01,2,insufficient funds (1 of 1 came back)
    unmatched,,103,9.99,R01,,held until its original arrives
    final_failure,inv-2,102,80.00,R02,0,account closed (1 of 1 came back)

Without `--once` it keeps watching, and can be stopped at any moment. Each match, hold, refusal and decision is logged to standard error with its trace number. It exits with 1 if it can't use the folder or the ledger, and with 2 for a wrong command line.

## The files
All three kinds are CSV in UTF-8, with a header. Other columns are ignored, and the last line needs no line ending.

| In the drop folder | What it has |
|-|-|
| batches/ | Put batches here, with `trace`, `amount` and `payment`. `payment` is the id of one payment, not of a customer. A retry has the same `payment` and a new `trace`. |
| returns/ | Put return files here, with `trace`, `amount` and `reason`. R01 and R09 allow two retries in all. Every other code is final. A reason of fewer than three characters rejects its file. |
| decisions/ | Put your decisions here, as a copy of the worklist with a `decision` column and perhaps a `comment`. They go in after the batches and returns that are waiting with them, and before any that come once they've been collected, even if the matcher is stopped. |
| decided.csv | Every decision, oldest first, with its outcome: `applied` or `ignored`. It's written whenever the worklist is. |
| worklist.csv | The worklist. It's rewritten as files come. If anyone else changes it, the watching matcher writes it afresh within five seconds, and logs that. So sort it and keep your notes in a copy elsewhere. One that's read-only, unreadable, a link or a pipe is replaced, at a start and with `--once` too, and what a link leads to is never changed. A folder there with anything in it stops the matcher. |
| rejected/ | Files that couldn't be read. Nothing in them was taken in. |
| done/ | Files that were taken in, with the time (UTC) before each name. Don't rename them. You may remove them once the ledger has been backed up. |
| ledger, tally, working/ | The matcher's own. Back the ledger up. |

A file is read once it has been unchanged for a second and nobody has it open for writing. Linux only tells the second of those to a file's owner, on a local disk. So a sender that may pause should write under a name that begins with a dot or ends in `~`, `.tmp`, `.part` or `.filepart`, and then rename the file. If it can't, allow it longer, as with `--settle 30s`.

| Status on the worklist | What it means |
|-|-|
| rejected_file | The note says what's wrong. Correct the file and move it back, or remove it. |
| re_present | The payment may be presented again, `retries_left` more times. |
| needs_review | The payment is in doubt, so no retry is offered. The note names a trace number, and says why. |
| unmatched | A return whose original hasn't come, is for another amount or was already returned. |
| refused | An original whose trace number was already taken. |
| final_failure | The code is final, the retries are used up, or you marked it `no_retry`. |
| presented_again | A retry has gone out and hasn't come back. There's nothing to do, unless you recorded it and it never went. |

A payment is in doubt if the trace number of any of its originals, refused or not, is on more than one original, even a repeat of the same row, or has a return with a final code for another amount than the standing original's. What's void is left out. It's then `needs_review` in place of `re_present` or `presented_again`. A final failure stays one, and a payment with no match has no line of its own.

A trace number that a spreadsheet would change has a `'` before it. So does a payment id that looks like a number or a formula, but not one that looks like a date, such as MAR12.

## Decisions
A row names a line by its first six columns, from `status` to `retries_left`. Amounts are compared as numbers, and a `'` that the worklist added may be there or not. A row with a blank decision is passed over. Decisions may be in either case, and any but these five rejects its file.

| Decision | For a line that's | What it does |
|-|-|-|
| retried | `re_present`, or would be but for a doubt | The retry counts at once, so the line becomes `presented_again`. The payment's next presentation in a batch is that retry, and isn't counted again. |
| close | `final_failure`, `presented_again`, `unmatched` or `refused` | The line leaves, and nothing else changes. A doubt stays, and a held return is still held. |
| void | `refused`, or `unmatched` for another amount than its original's | It was sent in error. The line leaves, and no longer counts as a presentation or toward a doubt. If no such line is open, the row may name a closed one. |
| no_retry | any, or none, since it goes by `payment` alone | The payment gives up its retries for good, and its line is `final_failure` whenever it has one. If the row names that line, it's closed. It's only ignored if no original has that id. |
| not_sent | `presented_again`, open or closed | The retry that you recorded never went out. It stops counting, and the line is `re_present` again, with the retries that it had before. The note counts it, as in `(1 of 1 came back, 1 not sent)`. It's ignored if the retry is in a batch, or if the row is an old one. |

Each row is judged against the worklist as it stood before its file. It takes the earliest line that it names and that no earlier row took, so two like lines need two rows. A row that finds no line, or whose decision doesn't suit it, is ignored, and the rest of its file still goes in.

If a payment has come into doubt since you copied the worklist, your `retried` is still applied, so long as it names the `re_present` line that the payment would have if what causes the doubt were void. The line stays `needs_review` while the doubt lasts. A `retried` whose status is `needs_review` is ignored.

A `not_sent` row is old if an earlier file had a `not_sent` row for the same line with the same comment, whatever came of that. No comment is the same as a blank one. So to take a retry back a second time, or to try again after a row was ignored, change the comment. The other four decisions may be repeated.

A payment's closed line comes back when a later original has its id, or a later original or return has the trace number of any of its originals, even a void one. It also comes back when you take back its retry. A closed held return comes back when its original arrives. Other closed lines stay closed.

## The ledger
The matcher won't start if its ledger is damaged, missing or out of date. To recover, see that it isn't running, and then:

1. Move every file in done/batches/, done/returns/ and done/decisions/ to the folder of the same name in working/. Keep their names, and leave whatever is already in working/ or waiting in the inboxes.
2. Put back your latest copy of the ledger, as a file that the matcher may write. If you never made one, remove `ledger`.
3. Remove `tally`.
4. Run the matcher with `--once`.

It takes the files in again in the order that it first did, which their names record, and skips those that the ledger already has. The waiting files go in last. Don't move files from done/ to the inboxes, where they'd be taken for new ones.

Back the ledger up when you change to a new version of the matcher, since a recovery reads and judges files by today's rules. An old file with a reason of fewer than three characters is rejected, and only needs correcting if the ledger doesn't have it.

The whole ledger is kept in memory, and saved whenever files come. With two million payments in it, starting and taking in one more file took about two seconds and 900 MB. A file of 200,000 decisions took four seconds and 1.2 GB, and one of 1.8 million took 14 seconds and 3.4 GB. Taking back 100,000 retries took four seconds and 1.3 GB, and a million took 15 seconds and 2.4 GB. Recovering such a ledger with no backup took eight seconds and 1.3 GB, and each decisions file that it lacks adds a fraction of a second.

A ledger from before there were decisions, or before `not_sent`, still opens, and a retry that's recorded in it can be taken back. The outcomes in an older ledger stay as they were, and its `not_sent` rows count as earlier ones. Once this matcher has saved it, the older one may take it for damaged.

## Limits
- Files that are waiting in the inboxes together go in with the decisions last, whichever you dropped first. So while the matcher isn't running, a `close` can hide a return that came after it, and a `retried` can be ignored. To avoid that, run it as soon as you've dropped your decisions.
- A held return can't stop a retry, even if its code is final. Until its original arrives, nothing says which payment it's for.
- A retry in a file with the same bytes as an earlier one isn't seen, since that file is skipped.
- A decisions file with the same bytes as an earlier one is skipped too. To close a line again after it has come back, or to record a retry a second time, change something, such as the comment.
- No decision but `retried` can be undone, and that only until the retry is in a batch. If billing lists a retry and then doesn't send it, the line stays `presented_again`.
- An id or an amount that's cut short isn't seen either. If a transfer stops in such a cell at the end of a row, what came is taken for the whole.
- The worklist isn't checked while files are being taken in and saved, only before and after. So if that takes over five seconds, a changed worklist stays until it's done. Two million payments at once took about three.

## What's proved
The proofs are about what's in the ledger, in the order that it was taken in. That leaves three gaps:
- A return's code doesn't count while it's held, and nothing in a rejected file counts. A retry doesn't count until you record it or its batch is taken in.
- Any presentation that comes after you record a retry is taken for that retry. If it's really an earlier try whose batch was late, the payment can be offered while your retry is still out, and once too often.
- A decision is judged when it's taken in, which is after any files that were waiting in the inboxes with it. Then a `retried` can be ignored, and a `close` can hide a later return.

The proofs also say nothing about a run that panics or runs out of memory.

**Matching**
- An original has at most one matched return, which is the first to come with its trace number and its amount. A match is never changed.
- The ledger keeps every return and every original that it's given, even a refused one, and adds nothing else. No return is left waiting while an original that it could match is there and free.
- Once a file has been read, each of its rows goes into the ledger once, in order, unless the file is a repeat. Then none does. Reading the rows, and telling that two files have the same bytes, are only tested.

**Retries**
- A retry is only offered when every try had a trace number to itself and has come back, and every return with those numbers is for R01 or R09. It's never offered past three tries in all.
- Void originals are left out of that rule, and so are void returns for another amount. But no decision allows a retry after a final code for the matched amount.
- A payment that isn't in doubt or marked `no_retry` has exactly the retries that its strictest code allows, less those it has had. It has none while a try is out. That R01 and R09 allow as many as two is only tested.
- A payment in doubt is never offered a retry, in whatever order its files came. If it has a line, that's `needs_review` or `final_failure`. Only a payment in doubt is `needs_review`.

**The worklist**
- A payment that has come back has exactly one line, unless that's closed. The line has the trace number and amount of one of its own matches.
- An unmatched return or a refused original has a line for each time that it came, unless it's closed or void.
- Every one of those lines is used to make worklist.csv. The file's text is only tested, as are the order of the lines, their notes, and which match a payment's line shows.

**Decisions**

Whether a row is applied, which line or payment it means, and that it closes or voids that line and no other, are only tested. These are proved:
- No decision changes a match, or adds or removes an original or a return.
- A `retried` that's applied counts as a try at once, even in doubt, and isn't counted again when the payment's next presentation comes. If the payment already has a refused original that counts as a try, that one is taken for the retry. Only a `not_sent` row that isn't old can take it back. Telling that two rows name the same line when they spell it differently is only tested.
- A `not_sent` is only applied to a recorded retry that's in no batch. That retry stops counting, and the payment's number of retries not sent goes up by one. Nothing else changes that number.
- A file that has only `not_sent` rows changes no other payment's recorded retries, and closes, voids or brings back no other line. That the payment's own line comes back, with the retries that it had before, is only tested.
- Once a `no_retry` has been applied, the payment is never offered again, and its own line is `final_failure` with 0 left.
- Taking in an original or a return closes and voids nothing. It brings back the closed line of every payment that has an original with that trace number. A closed held return comes back when its original arrives.

**Saving**
- A round that takes a file in, and doesn't fail, saves the ledger and then writes the worklist and decided.csv. No file is put away before the ledger and then the tally have been saved. The tally's number, where files are moved to, and what a crash leaves, are only tested.
- A saved ledger reads back as it was. If one byte after its first line has changed, it's refused. Other damage is only tested, and its checksum doesn't stop someone who means to forge it.

## What's only tested
- Reading the files, including that a reason which is cut short rejects its file.
- The worklist's text. Its cells are read back and compared with a simple model, for generated interleavings of the two streams.
- Judging decisions. Outcomes and worklists are compared with a slow model, for generated histories of originals, returns and decisions. A `retried` has the same effect before and after generated doubts.
- That decisions go in after their round's other files and before any later ones, whatever stops the round, and the text of decided.csv.
- That files are listed in the order that they were collected, and that files taken in at the same time act as if they came one after another.
- That a kill, a power failure or a failing disk loses nothing and counts nothing twice.
- That a recovery gives the lines and outcomes that you'd have had without the damage, for generated histories.
- That a second matcher is kept out, and that nothing is changed in a folder that takes the drop folder's place.
- That a ledger is refused if it has a changed bit, is cut short or can't be opened, that a missing or out-of-date one is noticed, and that one from before checksums, decisions or `not_sent` is still read.
- That a changed or unusable worklist is written afresh, and that an idle matcher writes nothing.
- Telling when a file is complete, watching and polling the folder, listing rejected files, and the log.

## What's checked as it runs
A saved ledger is checked as it's loaded: against its checksum and the tally of files taken in, for matches and marks that don't fit, and for returns that should have been matched.
