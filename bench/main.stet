// Runs large stores through each kind of call, checks how they end and that none is slow, and
// prints the times.
import ./everyday
import ./firm
import ./moving
import ./ordinary

fn main() {
  everyday.time_runs()
  ordinary.time_runs()
  firm.time_runs()
  moving.time_runs()
}
