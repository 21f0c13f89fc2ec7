// Rounds that are cut short by a kill, a power failure or a failing disk.
import server/scenarios { write_file }
import ../main { with_empty_disk }
import ./helpers {
  Sample, after_retry, before_retry, counted_work, log_of, named, names_in, outcomes, retry,
  rulings, run_once, send, shown, with_files, work,
}

test "whatever fails, the next run loses nothing and counts nothing twice" with scenarios {
  with_files(() => {
    _ = simulate(() => run_once())
    expect run_once().exit_code == 0 and work() == before_retry
  })
}

test "whatever fails, a return that was being held is still matched" with scenarios {
  with_files(() => {
    _ = run_once()
    write_file("drop/batches/tuesday.csv", retry)
    _ = simulate(() => run_once())
    expect run_once().exit_code == 0 and work() == after_retry
  })
}

test "whatever fails, each decision is made once, and after its round's files" with scenarios {
  with_files(() => {
    send(:decisions, "a.csv", rulings)
    _ = simulate(() => run_once())
    expect run_once().exit_code == 0 and work() == ["presented_again rent 1 0"]
    expect outcomes() == List.filled(3, "applied")
    write_file("drop/batches/tuesday.csv", retry)
    expect run_once().exit_code == 0 and work() == ["re_present rent 4 1"]
  })
}

test "a decision that was collected before a kill doesn't hide a return that came after it"
    with scenarios {
  with_empty_disk(() => {
    send(:batch, "1.csv", ["101,25.00,inv-1", "201,80.00,inv-2", "202,80.00,inv-2"])
    send(:returns, "1.csv", ["101,25.00,R01", "202,80.00,R02"])
    expect log_of(run_once(settle: 10ms)).contains("matched")
    expect counted_work() == [
      "re_present inv-1 101 2 (1 of 1 came back)",
      "final_failure inv-2 202 0 (1 of 2 came back)",
    ]

    write_file(
      "drop/working/decisions/20270104T090000Z-1.csv",
      """
        {named},decision,comment
        re_present,inv-1,101,25.00,R01,2,retried,
        final_failure,inv-2,202,80.00,R02,0,close,
        """,
    )
    send(:returns, "2.csv", ["201,80.00,R10"])
    expect log_of(run_once(settle: 10ms)).contains("applied")
    expect counted_work() == [
      "final_failure inv-2 202 0 (2 of 2 came back)",
      "presented_again inv-1 101 0 (1 of 2 came back)",
    ]
    expect outcomes() == ["applied", "applied"]
  })
}

fn was_collected(file: Sample) -> Bool {
  ["working", "done"].any(stage => {
    names = names_in("drop/{stage}/{file.layout.inbox.name}")
    names.any(name => name.ends_with("-{file.name}"))
  })
}

// Each of these gives other lines if it goes in after the later files, and the decisions also do if
// they go in before the files that they waited with.
const earlier_files: List<Sample> = [
  Sample { layout: :batch, name: "m", rows: ["1,5,rent", "2,5,gas"] },
  Sample { layout: :returns, name: "m", rows: ["1,5,R02", "2,5,R01"] },
  Sample { layout: :commented_decisions, name: "m", rows: ["final_failure,rent,1,5,R02,0,close,"] },
  Sample { layout: :commented_decisions, name: "n", rows: ["re_present,gas,2,5,R01,2,retried,"] },
]

const later_files: List<Sample> = [
  Sample { layout: :batch, name: "a", rows: ["1,5,water", "3,5,gas"] },
  Sample { layout: :returns, name: "a", rows: ["1,5,R10"] },
  Sample { layout: :commented_decisions, name: "a", rows: [",gas,,,,,no_retry,"] },
]

test "whatever stops a round, what it collected ends as if it had finished before more files came"
    with scenarios {
  set_time_limit(120s)
  with_empty_disk(() => {
    expect run_once(settle: 1ms).exit_code == 0
    for file in earlier_files { send(file.layout, file.name, file.rows) }
    _ = simulate(() => run_once(settle: 1ms))
    was_deciding =
      earlier_files.any(file => file.layout.inbox is :decisions and was_collected(file))
    first = earlier_files.filter(file => {
      was_collected(file) or (was_deciding and file.layout.inbox is not :decisions)
    })

    scenarios.move_clock(each(1m, -1h))
    for file in later_files { send(file.layout, file.name, file.rows) }
    expect run_once(settle: 1ms).exit_code == 0

    for files in [first, earlier_files.filter(file => not first.has(file)) + later_files] {
      for file in files { send(file.layout, file.name, file.rows, "unbroken") }
      expect run_once("unbroken", settle: 1ms).exit_code == 0
    }

    expect shown("drop") == shown("unbroken")
  })
}
