// Ledgers that earlier versions saved. Those with recorded retries are in not_sent.tests.
import server/scenarios { write_file }
import ../main { with_empty_disk }
import ./helpers {
  before_retry, expect_changed_code_is_refused, rulings, run_once, send, sheet, work,
}

// What two versions of the matcher saved after `monday` and `bounces`.
const ledger_without_checksum: [u8] = embed "../golden/ledger-without-checksum"
const ledger_with_checksum: [u8] = embed "../golden/ledger-with-checksum"

// What the matcher saved for inv-1 and a return with the code R0, when it still took such codes.
const ledger_with_short_code: [u8] = embed "../golden/ledger-with-short-code"

test "a ledger that was saved earlier is read, and has a checksum from then on" with scenarios {
  with_empty_disk(() => {
    write_file("drop/ledger", each(ledger_without_checksum, ledger_with_checksum))
    expect run_once().exit_code == 0 and work() == before_retry
    expect_changed_code_is_refused()
  })
}

test "whatever fails while a ledger is given its checksum, nothing is lost" with scenarios {
  with_empty_disk(() => {
    write_file("drop/ledger", ledger_without_checksum)
    _ = simulate(() => run_once())
    expect run_once().exit_code == 0 and work() == before_retry
  })
}

test "a short code that's already in the ledger is still final" with scenarios {
  with_empty_disk(() => {
    write_file("drop/ledger", ledger_with_short_code)
    write_file("drop/returns/whole.csv", "trace,amount,reason\n101,25.00,R01")
    expect run_once().exit_code == 0
    expect work() == ["unmatched inv-1 101", "final_failure inv-1 101 0"] and sheet()[1][4] == "R0"
  })
}

test "a ledger from before there were decisions takes them, and keeps them" with scenarios {
  with_empty_disk(() => {
    write_file("drop/ledger", each(ledger_without_checksum, ledger_with_checksum))
    send(:decisions, "a.csv", rulings)
    for _ in 0..2 {
      expect run_once().exit_code == 0 and work() == ["presented_again rent 1 0"]
    }
  })
}
