// Keeps the matcher running, with a round whenever the drop folder changes.
import error
import io
import tasks
import ./matcher { Matcher, folder_is_gone }

// A watch doesn't see what another machine writes to a shared disk, so we also look this often.
const poll_interval = 30s

// There's nothing to do at a signal, since it's safe to stop at any point.
pub fn watch(edit running: Matcher) {
  // The watch begins before the first round, so that no file can arrive unseen between the two.
  var watcher = running.folder.watch() catch io.Error { reason: :missing, .. } {
    fail error.other(folder_is_gone)
  }

  running.sheets.start_guarding(running.folder)
  while not tasks.is_canceled() {
    running.run_round()
    if not running.waiting.is_empty() { continue }  // The next round begins by waiting for them.

    running.sheets.wait_and_check(running.folder, poll_interval, time => {
      changes = tasks.limit_waits(time, () => watcher.next()) else return false
      if changes.any(change => change.kind is :watch_ended) { fail error.other(folder_is_gone) }
      true
    })
  }
}
