# Returned Payment Matcher
This program is for a payments clerk. The billing system sends out payments in batches, and the bank sends some of them back. The matcher pairs each return with its original payment, works out whether that payment may be presented again, and keeps a worklist of what you have to do.

It works on one folder, the *drop folder*. Batches and return files are put there as they come, in any order. You read the worklist there, and you record what you've decided by putting a file there too.

The main rules for matching and for retries are proved, for every input. Reading the files, judging your decisions and surviving a crash are mostly only tested. [What's proved](#whats-proved) and [What's only tested](#whats-only-tested) say just where the line is.

## A first run
Run `stet build` in this folder, which writes the program to tmp/main. Then give it a batch of two payments and a file of three returns:

```sh
mkdir -p tmp/drop/batches tmp/drop/returns
printf 'trace,amount,payment\n101,25.00,inv-1\n102,80.00,inv-2\n' > tmp/drop/batches/monday.csv
printf 'trace,amount,reason\n101,25.00,R01\n102,80.00,R02\n103,9.99,R01\n' > tmp/drop/returns/bank.csv
tmp/main tmp/drop --once
cut -d, -f1-7 tmp/drop/worklist.csv
```

The matcher logs what it does, and the last command prints the worklist:

```text
status,payment,trace,amount,reason,retries_left,note
re_present,inv-1,101,25.00,R01,2,insufficient funds (1 of 1 came back)
unmatched,,103,9.99,R01,,held until its original arrives
final_failure,inv-2,102,80.00,R02,0,account closed (1 of 1 came back)
```

So inv-1 may be presented twice more, inv-2 may not be presented again, and the third return is waiting for its batch. Say that you send inv-1 again, and have finished with inv-2. To record that, copy the first six cells of each line, and add your decision:

```sh
cat > tmp/drop/decisions/monday.csv << 'END'
status,payment,trace,amount,reason,retries_left,decision
re_present,inv-1,101,25.00,R01,2,retried
final_failure,inv-2,102,80.00,R02,0,close
END
tmp/main tmp/drop --once
cut -d, -f1-7 tmp/drop/worklist.csv
cut -d, -f2,7,9 tmp/drop/decided.csv
```

The worklist now shows that inv-1's retry is out, and decided.csv shows that both decisions were applied:

```text
status,payment,trace,amount,reason,retries_left,note
unmatched,,103,9.99,R01,,held until its original arrives
presented_again,inv-1,101,25.00,R01,0,insufficient funds (1 of 2 came back)
payment,decision,outcome
inv-1,retried,applied
inv-2,close,applied
```

To go through this again, remove tmp/drop first.

## Daily use
Run `tmp/main FOLDER` without `--once`, and the matcher keeps watching that folder. Whenever files come, it runs a *round*, in which it collects them, takes them in and rewrites the worklist. You can stop it at any moment. It logs each match, hold, refusal and decision to standard error, with its trace number. It exits with 1 if it can't use the folder or the ledger, and with 2 for a wrong command line.

| In the drop folder | What it's for |
|-|-|
| batches/, returns/, decisions/ | These are the three inboxes, where files are put. |
| worklist.csv | This is your worklist. It's rewritten as files come. |
| decided.csv | This lists every decision, oldest first, with its outcome: `applied` or `ignored`. It's written whenever the worklist is. |
| rejected/ | Files that couldn't be read are moved here. Nothing in them was taken in. |
| done/ | Files that were taken in are moved here, with the time (UTC) before each name. Don't rename them. You may remove them once the ledger has been backed up. |
| ledger, tally, working/ | These are the matcher's own. The ledger is its record of all that it has taken in, so back that up. The tally counts the files in the ledger. |

### Sending files
Every file is CSV in UTF-8, with a header. Columns that the matcher doesn't need are ignored, and the last line needs no line ending.

- A batch has the columns `trace`, `amount` and `payment`. Each row is an *original*, which is one try at a payment. `payment` is the id of that payment, not of a customer. A retry has the same `payment` and a new `trace`.
- A return file has the columns `trace`, `amount` and `reason`. The codes R01 and R09 allow two retries in all, and every other code is final. A reason of fewer than three characters rejects its file.

A file with the same bytes as an earlier one of its kind is skipped, whatever its name.

A file is read once it has been unchanged for a second and nobody has it open for writing. Linux only tells the second of those to a file's owner, on a local disk. So a sender that may pause should write under a name that begins with a dot or ends in `~`, `.tmp`, `.part` or `.filepart`, and then rename the file. If it can't, allow it longer, as with `--settle 30s`.

### Reading the worklist
| Status | What it means |
|-|-|
| rejected_file | A file couldn't be read, and the note says why. Correct the file and move it back, or remove it. |
| re_present | The payment may be presented again, `retries_left` more times. |
| needs_review | The payment is in doubt, so no retry is offered. The note names a trace number, and says why. |
| unmatched | This return's original hasn't come, is for another amount or was already returned. |
| refused | This original's trace number was already taken. The first original with that number *stands*. |
| final_failure | The code is final, the retries are used up, or you marked the payment `no_retry`. |
| presented_again | A retry has gone out and hasn't come back. There's nothing to do, unless you recorded it and it never went. |

A payment is *in doubt* if either of these is true of the trace number of any of its originals, refused or not:
- The number is on more than one original, even if that's a repeat of the same row.
- The number has a return with a final code, for another amount than the standing original's.

Whatever you've made void is left out of that. A payment in doubt is `needs_review` in place of `re_present` or `presented_again`. A final failure stays one, and a payment with no matched return has no line of its own.

A trace number that a spreadsheet would change has a `'` before it. So does a payment id that looks like a number or a formula, but not one that looks like a date, such as MAR12.

To sort the worklist or keep notes in it, make a copy elsewhere. If anyone changes the worklist itself, the watching matcher writes it afresh and logs that. This takes under five seconds, except as [Limits](#limits) says. A worklist that's read-only, unreadable, a link or a pipe is replaced, at a start and with `--once` too, and what a link leads to is never changed. If a folder with anything in it has taken its place, the matcher stops.

### Recording decisions
Copy the worklist, add a `decision` column and perhaps a `comment` column, and put the copy in decisions/. Then look in decided.csv, to see that each row was applied.

A row names a line by its first six columns, from `status` to `retries_left`. Plain amounts are compared as numbers, so `25` names `25.00`, and a `'` that the worklist added may be there or not. A row with a blank decision is passed over. A decision may be in either case, and any but these five rejects its file.

| Decision | Which lines it suits | What it does |
|-|-|-|
| retried | It suits a line that's `re_present`, or would be but for a doubt. | The retry counts at once, so the line becomes `presented_again`. The payment's next presentation in a batch is that retry, and isn't counted again. |
| close | It suits `final_failure`, `presented_again`, `unmatched` and `refused`. | The line leaves, and nothing else changes. A doubt stays, and a held return is still held. |
| void | It suits `refused`, and `unmatched` for another amount than the original's. | It says that the item was sent in error. The line leaves, and no longer counts as a presentation or toward a doubt. If no such line is open, the row may name a closed one. |
| no_retry | It needs no line, since it goes by `payment` alone. | The payment gives up its retries for good, and its line is `final_failure` whenever it has one. If the row names that line, it's closed. The row is only ignored if no original has that id yet. |
| not_sent | It suits `presented_again`, open or closed. | It says that the retry which you recorded never went out. That stops counting, and the line is `re_present` again, with the retries that it had before. The note counts it, as in `(1 of 1 came back, 1 not sent)`. The row is ignored if the retry is in a batch, or if the row is an old one. |

A decisions file goes in after the batches and returns that are waiting with it. Once the matcher has collected it from the inbox, it goes in before any that come later, even if the matcher is stopped.

Each row is judged against the worklist as it stood before its file. It takes the earliest line that it names and that no earlier row took, so two like lines need two rows. A row that finds no line, or whose decision doesn't suit it, is ignored, and the rest of its file still goes in.

If a payment has come into doubt since you copied the worklist, your `retried` is still applied, so long as it names the `re_present` line that the payment would have if what causes the doubt were void. The line stays `needs_review` while the doubt lasts. A `retried` whose status is `needs_review` is ignored.

A `not_sent` row is old if an earlier file had a `not_sent` row for the same line with the same comment, whatever came of that. No comment is the same as a blank one. So to take a retry back a second time, or to try again after a row was ignored, change the comment. A row with any other decision is judged anew each time that it's sent.

A payment's closed line comes back when a later original has its id, or a later original or return has the trace number of any of its originals, even a void one. It also comes back when you take back its retry. A closed held return comes back when its original arrives. Other closed lines stay closed.

## Limits
**Files**
- A file that keeps its temporary name is never mentioned, in the log or on the worklist. A final code in it doesn't stop a retry.
- A decisions file or a worklist in the wrong inbox is taken in, since it has the columns of a batch and of a return file. In batches/ it puts its payments in doubt, and in returns/ it adds a return for each row. Its decisions aren't made.
- An unseen character can be part of an id or a code. `inv-1` with a control character after it is another payment, and `R01` with a no-break space after it is a final code.
- An id or an amount that's cut short isn't noticed. If a transfer stops in such a cell at the end of a row, what came is taken for the whole.
- A retry in a file with the same bytes as an earlier one isn't seen, since that file is skipped.
- A standing original that's wrong can't be put right. The corrected one is refused, and only that one can be made void. A return for the corrected amount stays `unmatched`.
- A held return can't stop a retry, even if its code is final. Until its original arrives, nothing says which payment it's for.

**Decisions**
- A number written as `1,250.00` or `$1250.00`, or a `retries_left` of `2.0`, names no line. So see that your spreadsheet doesn't reformat them, or a `retried` will be ignored.
- A `no_retry` that comes before its payment's batch is ignored. Record it again once the batch is in.
- An old `void` row can void a later like line. So start each decisions file from a new copy of the worklist.
- A decisions file with the same bytes as an earlier one is skipped. To record the same decision a second time, change something, such as the comment.
- Files that are waiting in the inboxes together go in with the decisions last, whichever you dropped first. So while the matcher isn't running, a `close` can hide a return that came after it, and a `retried` can be ignored. To avoid that, run it as soon as you've dropped your decisions.
- No decision but `retried` can be undone, and that only until the retry is in a batch. If billing lists a retry and then doesn't send it, the line stays `presented_again`.
- Each decisions file costs about a quarter of a second at two million payments, however few rows it has. So put many decisions in one file.

**Watching**
- Removing a folder and making it again at once can stop the watcher, as a script that empties done/ might. Nothing is lost, so start it again.
- Large rejected files can delay a fresh worklist past five seconds, since they're read again each time that it's written. Take them out of rejected/ when you can.
- The worklist isn't checked while files are being taken in and saved, only before and after. So if that takes over five seconds, a changed worklist stays until it's done.

## What's proved
The proofs are about what's in the ledger, in the order that it was taken in. That leaves three gaps:
- A return's code doesn't count while it's held, and nothing in a rejected file counts. A retry doesn't count until you record it or its batch is taken in.
- Any presentation that comes after you record a retry is taken for that retry. If it's really an earlier try whose batch was late, the payment can be offered while your retry is still out, and once too often.
- A decision is judged when it's taken in, which is after any files that were waiting in the inboxes with it. Then a `retried` can be ignored, and a `close` can hide a later return.

The proofs also say nothing about a run that panics or runs out of memory.

**Matching**
- An original has at most one matched return, which is the first to come with its trace number and its amount. A match is never changed.
- The ledger keeps every return and every original that it's given, even a refused one, and adds nothing else. No return is left waiting while an original that it could match is there and free.
- Once a file has been read, each of its rows goes into the ledger once, in order, unless the file is a repeat. Then none does. Reading the rows, and telling that two files have the same bytes, are only tested.

**Retries**
- A retry is only offered when every try had a trace number to itself and has come back, and every return with those numbers is for R01 or R09. It's never offered past three tries in all.
- Void originals are left out of that rule, and so are void returns for another amount. But no decision allows a retry after a final code for the matched amount.
- A payment that isn't in doubt or marked `no_retry` has exactly the retries that its strictest code allows, less those it has had. It has none while a try is out. That R01 and R09 allow as many as two is only tested.
- A payment in doubt is never offered a retry, in whatever order its files came. If it has a line, that's `needs_review` or `final_failure`. Only a payment in doubt is `needs_review`.

**The worklist**
- A payment that has come back has exactly one line, unless that's closed. The line has the trace number and amount of one of its own matches.
- An unmatched return or a refused original has a line for each time that it came, unless it's closed or void.
- Every one of those lines is used to make worklist.csv. The file's text is only tested, as are the order of the lines, their notes, and which match a payment's line shows.

**Decisions**

Whether a row is applied, which line or payment it means, and that it closes or voids that line and no other, are only tested. These are proved:
- No decision changes a match, or adds or removes an original or a return.
- A `retried` that's applied counts as a try at once, even in doubt, and isn't counted again when the payment's next presentation comes. If the payment already has a refused original that counts as a try, that one is taken for the retry. Only a `not_sent` row that isn't old can take it back. Telling that two rows name the same line when they spell it differently is only tested.
- A `not_sent` is only applied to a recorded retry that's in no batch. That retry stops counting, and the payment's number of retries not sent goes up by one. Nothing else changes that number.
- A file that has only `not_sent` rows changes no other payment's recorded retries, and closes, voids or brings back no other line. That the payment's own line comes back, with the retries that it had before, is only tested.
- Once a `no_retry` has been applied, the payment is never offered again, and its own line is `final_failure` with 0 left.
- Taking in an original or a return closes and voids nothing. It brings back the closed line of every payment that has an original with that trace number. A closed held return comes back when its original arrives.

**Saving**
- A round that takes a file in, and doesn't fail, saves the ledger and then writes the worklist and decided.csv. No file is put away before the ledger and then the tally have been saved. The tally's number, where files are moved to, and what a crash leaves, are only tested.
- A saved ledger reads back as it was. If one byte after its first line has changed, it's refused. Other damage is only tested, and its checksum doesn't stop someone who means to forge it.

## What's only tested
The tests check each of these on examples, on generated inputs or on a simulated machine, but nothing proves them.
- Files are read correctly, and a reason that's cut short rejects its file.
- The worklist's text is right. Its cells are read back and compared with a simple model, for generated interleavings of batches and returns.
- Decisions are judged by the rules above. Outcomes and worklists are compared with a slow model, for generated histories of originals, returns and decisions. A `retried` has the same effect before and after generated doubts.
- Decisions go in after the files that they waited with and before any later ones, whatever stops the matcher, and decided.csv lists them correctly.
- Files are listed in the order that they were collected, and files that are taken in at the same time act as if they came one after another.
- A kill, a power failure or a failing disk loses nothing and counts nothing twice.
- A recovery gives the lines and outcomes that you'd have had without the damage, for generated histories.
- A second matcher is kept out, and nothing is changed in a folder that takes the drop folder's place.
- A ledger is refused if it has a changed bit, is cut short or can't be opened. A missing or out-of-date one is noticed, and one from before checksums, decisions or `not_sent` is still read.
- A changed or unusable worklist is written afresh, and an idle matcher writes nothing.
- The matcher notices new files, waits until they're complete, lists those that it rejects, and logs what it does.

## What's checked as it runs
A saved ledger is checked as it's loaded. It has to agree with its checksum and with the tally of files taken in. Its matches, and its closed and void lines, have to fit its originals and returns, and no return may be waiting that should have been matched.

## Looking after the ledger
### Recovering it
The matcher won't start if its ledger is damaged, missing or out of date. To recover, see that it isn't running, and then:

1. Move every file in done/batches/, done/returns/ and done/decisions/ to the folder of the same name in working/. Keep their names, and leave whatever is already in working/ or waiting in the inboxes.
2. Put back your latest copy of the ledger, as a file that the matcher may write. If you never made one, remove `ledger`.
3. Remove `tally`.
4. Run the matcher with `--once`.

It takes the files in again in the order that it first did, which their names record, and skips those that the ledger already has. The waiting files go in last. Don't move files from done/ to the inboxes, where they'd be taken for new ones.

Back the ledger up when you change to a new version of the matcher, since a recovery reads and judges files by today's rules. An old file with a reason of fewer than three characters is rejected, and only needs correcting if the ledger doesn't have it.

### Older ledgers
A ledger from before there were checksums, decisions or `not_sent` still opens, and a retry that's recorded in it can be taken back. The outcomes in an older ledger stay as they were, and its `not_sent` rows count as earlier ones. Once this matcher has saved it, the older one may take it for damaged.

### Time and memory
The whole ledger is kept in memory, and saved whenever files come. Taking in two million payments at once took about three seconds. These were measured on a ledger of that size:

| Job | Seconds | Memory |
|-|-:|-:|
| Starting, and taking in one more file | 2 | 0.9 GB |
| A file of 200,000 decisions | 4 | 1.2 GB |
| A file of 1.8 million decisions | 14 | 3.4 GB |
| Taking back 100,000 retries | 4 | 1.3 GB |
| Taking back a million retries | 15 | 2.4 GB |
| Recovering with no backup | 8 | 1.3 GB |

In a recovery, each decisions file that the ledger lacks adds its quarter of a second.

## Changing the program
SPEC.md is the owner's brief, and NOTES.md has the rules that must always hold. A change has to pass `stet prove --thorough`, and then `stet test --thorough --scripts`.

| To find | Look in src/ at |
|-|-|
| A round of work, and what starts one | matcher.stet, watching.stet |
| The drop folder, and the order that files go in | folder.stet, order.stet, stamps.stet |
| Reading a file, and taking its rows in | formats.stet, intake.stet |
| Matching | entries.stet, ledger.stet |
| Whether a payment may be presented again | payments.stet, reasons.stet, doubts.stet |
| Each decision's rule, and carrying out a file of them | rules.stet, judging.stet, listing.stet, apostrophes.stet |
| The worklist and decided.csv | worklist.stet, decisions.stet, sheets.stet |
| Loading and saving the ledger | storage.stet, checksum.stet |

A module's own tests are beside it. Those that run the whole program on a simulated machine are in src/end_to_end/, with a file for each subject. The scripts in test/ run the built program.
