// Keeps a resuming client informed while its copy is compared with the file.
import tasks
import server/listener
import ./check
import ./protocol { Prefix, Refusal }
import ./source { Reader }

// How often a check says how far it has got, and looks whether its client is still there.
const progress_interval = 1s

const never_woken = tasks.Notify.new()

// The download doesn't exist yet, so none of this time counts against the link. The connection
// isn't marked as idle, so that a shutdown can't cancel it partway through a line.
pub fn check_prefix(edit connection: listener.Connection, edit reader: Reader, prefix: Prefix) {
  var reported_at = Clock.monotonic()
  is_match = check.matches(edit reader, prefix, checked => {
    if tasks.sleep(0s) is not :woke { fail listener.EndReason.aborted }
    if listener.is_draining() { fail Refusal.shutting_down }
    if Clock.monotonic() - reported_at < progress_interval { return }
    if connection.wait_for(never_woken, 0s, () => false) is :peer_closed {
      fail listener.EndReason.closed
    }

    reported_at = Clock.monotonic()
    connection.send(protocol.progress(checked))
    connection.flush()
  })

  if not is_match { fail Refusal.file_differs }
}
