// The command line. The other tests that run main are in end_to_end/, with a file for each subject.
import io
import server/scenarios { run_command }
import ./end_to_end/helpers { on_host, run_once, with_files }

// Runs a scene on a machine that has the matcher, and no files yet.
pub fn with_empty_disk(scene: fn()) { scenarios.run(main, autostart: false, scene) }

test "a wrong command line exits with 2" with scenarios {
  with_files(() => {
    expect run_command("").exit_code == 2
    expect run_command("drop --settle 0s").exit_code == 2
  })
}

test "a settling time of zero is refused before anything is made" with scenarios {
  with_empty_disk(() => {
    result = run_once(settle: 0s)
    expect result.exit_code == 2 and result.stdout == "" and result.stderr.contains("settle")
    expect not on_host(() => io.exists("drop"))
  })
}
