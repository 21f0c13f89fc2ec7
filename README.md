# Returned Payment Matcher
Watches a drop folder for batches of outgoing payments and for the bank's files of returned items, and takes both in at once. It pairs each return with its original, works out whether the payment may be presented again, and keeps a worklist for the clerk.

## Running it
Build it with `stet build`, which writes tmp/main. Then:

    mkdir -p drop/batches drop/returns
    printf 'trace,amount,payment\n101,25.00,inv-1\n102,80.00,inv-2\n' > drop/batches/monday.csv
    printf 'trace,amount,reason\n101,25.00,R01\n102,80.00,R02\n103,9.99,R01\n' > drop/returns/bank.csv
    tmp/main drop --once
    cut -d, -f1-7 drop/worklist.csv

prints

    status,payment,trace,amount,reason,retries_left,note
    re_present,inv-1,101,25.00,R01,2,insufficient funds (1 of 1 came back)
    unmatched,,103,9.99,R01,,held until its original arrives
    final_failure,inv-2,102,80.00,R02,0,account closed (1 of 1 came back)

Without `--once` it keeps watching, and can be stopped at any moment. Each match, hold and refusal is logged to standard error with its trace number. It exits with 1 if it can't use the folder or the ledger, and with 2 for a wrong command line.

## The files
Both kinds are CSV in UTF-8, with a header. Other columns are ignored.

| In the drop folder | What it has |
|-|-|
| batches/ | Put batches here, with `trace`, `amount` and `payment`. `payment` is the id of one payment, not of a customer. A retry has the same `payment` and a new `trace`. |
| returns/ | Put return files here, with `trace`, `amount` and `reason`. R01 and R09 allow two retries in all. Every other code is final. |
| worklist.csv | The worklist. It's rewritten as files come, so keep your own notes elsewhere. |
| rejected/ | Files that couldn't be read. Nothing in them was taken in. |
| done/ | Files that were taken in, with the time (UTC) before each name. You may remove them. |
| ledger, working/ | The matcher's own. Back the ledger up. |

A file is read once it has been unchanged for a second and nobody has it open for writing. Linux only tells the second of those to a file's owner, on a local disk. So a sender that may pause should write under a name that begins with a dot or ends in `~`, `.tmp`, `.part` or `.filepart`, and then rename the file. If it can't, allow it longer, as with `--settle 30s`.

| Status on the worklist | What it means |
|-|-|
| rejected_file | The note says what's wrong. Correct the file and move it back, or remove it. |
| re_present | The payment may be presented again, `retries_left` more times. |
| unmatched | A return whose original hasn't come, is for another amount or was already returned. |
| refused | An original whose trace number was already taken. |
| final_failure | The code is final, or the retries are used up. |
| presented_again | A retry has gone out and hasn't come back. There's nothing to do. |

A trace number that a spreadsheet would change has a `'` before it.

The whole ledger is kept in memory, and saved whenever files come. With two million payments in it, starting and taking in one more file took under two seconds and 850 MB.

## What's proved
- An original has at most one matched return, and a match is never changed.
- A match has the same trace number and the same amount on both sides.
- The ledger keeps every return that it's given, and none is left waiting while an original that it could match is there and free.
- Given a payment's history, its allowance is within the table's limit for each of its codes, and is zero after a final code. A retry is only offered for R01 or R09, never while another is out, and never past three presentations in all. When all have come back, it's exactly what the strictest code leaves. Gathering that history from the ledger is only tested.

## What's only tested
- Reading the files, and writing the worklist. The worklist is compared with a simple model, for generated interleavings of the two streams.
- That files taken in at the same time act as if they came one after another.
- That a kill, a power failure or a failing disk loses nothing and counts nothing twice.
- Watching the folder, and the log.

A saved ledger is checked as it's loaded, against its checksum, for matches that don't fit and for returns that should have been matched.
