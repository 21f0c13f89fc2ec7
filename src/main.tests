// The command line. The other tests that run main are in end_to_end/, with a file for each subject.
import server/scenarios { run_command }
import ./end_to_end/helpers { with_files }

// Runs a scene on a machine that has the matcher, and no files yet.
pub fn with_empty_disk(scene: fn()) { scenarios.run(main, autostart: false, scene) }

test "a wrong command line exits with 2" with scenarios {
  with_files(() => {
    expect run_command("").exit_code == 2
    expect run_command("drop --settle 0s").exit_code == 2
  })
}
