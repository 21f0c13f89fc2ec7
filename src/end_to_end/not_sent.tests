// Taking back a recorded retry, even one that an older matcher saved.
import server/scenarios { write_file }
import ../main { with_empty_disk }
import ./helpers { cells_of, counted_work, log_of, outcomes, run_once, send, sheet }

test "a retry that never went out is taken back, and is then recorded again or comes in a batch"
    with scenarios {
  with_empty_disk(() => {
    send(:batch, "1.csv", ["101,25.00,inv-1", "102,80.00,inv-2"])
    send(:returns, "1.csv", ["101,25.00,R01", "102,80.00,R09"])
    send(:decisions, "1.csv", [
      "re_present,inv-1,101,25.00,R01,2,retried",
      "re_present,inv-2,102,80.00,R09,2,retried",
    ])
    send(:commented_decisions, "2.csv", ["presented_again,inv-1,101,25,R01,0,NOT_SENT,wrong row"])
    expect log_of(run_once(settle: 10ms))
      .contains(`applied a decision trace="101" payment="inv-1" decision=not_sent`)
    first = counted_work()
    expect first == [
      "re_present inv-1 101 2 (1 of 1 came back, 1 not sent)",
      "presented_again inv-2 102 0 (1 of 2 came back)",
    ]
    expect cells_of("drop/decided.csv").map(cells => cells[..9].join(",")) == [
      "re_present,inv-1,101,25.00,R01,2,retried,,applied",
      "re_present,inv-2,102,80.00,R09,2,retried,,applied",
      "presented_again,inv-1,101,25.00,R01,0,not_sent,wrong row,applied",
    ]

    send(:decisions, "3.csv", [
      "presented_again,inv-1,101,25.00,R01,0,not_sent",
      "re_present,inv-1,101,25.00,R01,2,not_sent",
    ])
    expect log_of(run_once(settle: 10ms)).contains("ignored")
    expect counted_work() == first and outcomes()[3..] == ["ignored", "ignored"]

    send(:decisions, "4.csv", [
      "re_present,inv-1,101,25.00,R01,2,retried",
      "presented_again,inv-2,102,80.00,R09,0,close",
    ])
    expect log_of(run_once(settle: 10ms)).contains("applied")
    expect counted_work() == ["presented_again inv-1 101 0 (1 of 2 came back, 1 not sent)"]

    send(:batch, "2.csv", ["103,25.00,inv-1"])
    send(:returns, "2.csv", ["103,25.00,R01"])
    expect log_of(run_once(settle: 10ms)).contains("matched")
    expect counted_work() == ["re_present inv-1 103 1 (2 of 2 came back, 1 not sent)"]

    send(:decisions, "5.csv", ["re_present,inv-1,103,25.00,R01,1,retried"])
    send(:decisions, "6.csv", [
      "presented_again,inv-1,103,25.00,R01,0,not_sent",
      "presented_again,inv-2,102,80.00,R09,0,not_sent",
    ])
    expect log_of(run_once(settle: 10ms)).contains("not_sent")
    twice = "re_present inv-1 103 1 (2 of 2 came back, 2 not sent)"
    expect counted_work() == ["re_present inv-2 102 2 (1 of 1 came back, 1 not sent)", twice]

    send(:batch, "3.csv", ["104,80.00,inv-2"])
    _ = log_of(run_once(settle: 10ms))
    expect counted_work() == [twice, "presented_again inv-2 102 0 (1 of 2 came back, 1 not sent)"]
  })
}

test "a retry can't be taken back in the file that records it" with scenarios {
  with_empty_disk(() => {
    send(:batch, "1.csv", ["101,25.00,inv-1"])
    send(:returns, "1.csv", ["101,25.00,R01"])
    send(:decisions, "1.csv", [
      "re_present,inv-1,101,25.00,R01,2,retried",
      "presented_again,inv-1,101,25.00,R01,0,not_sent",
    ])
    expect log_of(run_once(settle: 10ms)).contains("ignored")
    expect counted_work() == ["presented_again inv-1 101 0 (1 of 2 came back)"]
    expect outcomes() == ["applied", "ignored"]
  })
}

test "an old not_sent row doesn't take back a later retry, and one with a new comment does"
    with scenarios {
  with_empty_disk(() => {
    (offered, out) = ("re_present,inv-1,101,25.00,R01,2", "presented_again,inv-1,101,25.00,R01,0")
    send(:batch, "1.csv", ["101,25.00,inv-1", "102,80.00,inv-2"])
    send(:returns, "1.csv", ["101,25.00,R01", "102,80.00,R02"])
    send(:commented_decisions, "1.csv", ["{offered},retried,"])
    send(:commented_decisions, "2.csv", ["{out},not_sent,wrong row"])
    send(:commented_decisions, "3.csv", ["{offered},retried,sent this time"])
    send(:commented_decisions, "4.csv", [
      "{out},not_sent,wrong row",
      "final_failure,inv-2,102,80.00,R02,0,close,",
    ])
    expect log_of(run_once(settle: 10ms)).contains("decision")
    expect counted_work() == ["presented_again inv-1 101 0 (1 of 2 came back, 1 not sent)"]
    expect outcomes() == ["applied", "applied", "applied", "ignored", "applied"]

    send(:commented_decisions, "5.csv", ["{out},not_sent,billing left it out"])
    expect log_of(run_once(settle: 10ms)).contains("applied")
    expect counted_work() == ["re_present inv-1 101 2 (1 of 1 came back, 2 not sent)"]
    expect outcomes()[5..] == ["applied"]
  })
}

// What the matcher saved before there was `not_sent`, with a retry recorded for each of three
// payments. inv-2's line is closed, and inv-3's retry is in a batch.
const ledger_with_retries: [u8] = embed "../golden/ledger-with-retries"

const unsent: List<Text> = [
  "presented_again,inv-1,101,25.00,R01,0,not_sent",
  "presented_again,inv-2,102,80.00,R09,0,not_sent",
  "presented_again,inv-3,103,10.00,R01,0,not_sent",
]

test "whatever fails, a retry in a ledger from before not_sent is taken back once" with scenarios {
  with_empty_disk(() => {
    write_file("drop/ledger", ledger_with_retries)
    send(:decisions, "a.csv", unsent)
    _ = simulate(() => run_once())
    expect run_once().exit_code == 0
    expect counted_work() == [
      "re_present inv-1 101 2 (1 of 1 came back, 1 not sent)",
      "re_present inv-2 102 2 (1 of 1 came back, 1 not sent)",
      "presented_again inv-3 103 0 (1 of 2 came back)",
    ]
    expect outcomes() == List<Text>.filled(6, "applied") + ["ignored"]
  })
}

test "a retry whose batch comes in the same round isn't taken back" with scenarios {
  with_empty_disk(() => {
    write_file("drop/ledger", ledger_with_retries)
    send(:decisions, "a.csv", unsent)
    send(:batch, "b.csv", ["105,25.00,inv-1", "106,80.00,inv-2"])
    expect log_of(run_once(settle: 10ms)).contains("ignored")
    expect outcomes()[4..] == List.filled(3, "ignored")
    expect sheet().map(row => row[0]) == List.filled(3, "presented_again")
  })
}

// What the matcher saved while it still applied an old `not_sent` row. inv-1's retry was taken back
// twice with no comment, and was then recorded a third time.
const ledger_with_not_sent: [u8] = embed "../golden/ledger-with-not-sent"

test "a not_sent row in an older ledger keeps its outcome, and isn't applied again" with scenarios {
  with_empty_disk(() => {
    write_file("drop/ledger", ledger_with_not_sent)
    send(:commented_decisions, "a.csv", ["presented_again,inv-1,'101,25,r01,0,NOT_SENT, "])
    expect log_of(run_once(settle: 10ms)).contains("decision")
    expect counted_work() == ["presented_again inv-1 101 0 (1 of 2 came back, 2 not sent)"]
    expect outcomes() == List<Text>.filled(5, "applied") + ["ignored"]
  })
}
