// The time limit that the large tests share.
import tasks

data Stopped { shape: Text, why: Text }

// Stops a test once it has computed for a minute, since one that's quadratic would otherwise run
// for hours before it could fail.
pub fn within_a_minute<E: Copy>(shape: Str, run: concurrent fn() fails E) {
  tasks.isolated(limits: tasks.Limits { cpu: :total(1m) }, run) catch tasks.StopReport(report) {
    fail Stopped { shape, why: "{report}" }
  }
}
