// Runs the publisher's commands on the simulated machine.
import server/scenarios { CommandResult, HostProcess, run_command, start_command, wait }

// Starts the worker, and gives it time to catch up.
pub fn start_worker() -> HostProcess {
  process = start_command("run agency")
  wait(5s)
  process
}

pub fn kill_worker(process: HostProcess) {
  process.signal(:kill)
  _ = process.wait_for_exit(1s)
}

pub fn sync() { expect run_command("sync agency").exit_code == 0 }

// Returns what the command said as it ended, without its log of calls.
pub fn complaints(stderr: Str) -> List<Str> {
  stderr.lines().filter_map(line => line.strip_prefix("publisher: "))
}

pub fn expect_queue(lines: Str) {
  expect run_command("queue agency north") == CommandResult { stdout: lines }
}

// Returns the lines that an agent sees for the home, less its name and the padding.
pub fn status_of(id: Str) -> Text {
  lines =
    run_command("status agency {id}").stdout.lines().map(line => line.words().list()[1..].join(" "))
  lines.join("; ")
}
