// Only one worker acts for an agency.
import server/scenarios {
  HostProcess, Peers, checkpoint, read_file, remove_file, run_command, start_command, wait,
  write_file,
}
import ./helpers/commands { complaints, start_worker, sync }
import ./helpers/office { Sheet, save_home }
import ./helpers/portals { Portals }
import ./helpers/setups { with_barn_live, with_north }

with scenarios, Peers = Portals {}

// Runs the scene at each stage of a worker's withdrawal, upload and advert, just as its lock is
// deleted.
fn with_lock_lost(scene: fn(HostProcess)) {
  with_barn_live(() => {
    save_home("barn", Sheet { status: "sold" })
    process = start_command(each("run agency", "sync agency"))
    wait(10ms + 2ms * each(0..30))
    if process.exit_code() == 0 { return }

    remove_file("agency/state/lock")
    scene(process)
    expect process.wait_for_exit(2s) == 3
    expect complaints(process.stderr()) is [why] and why.contains("was deleted or replaced")
    sync()
    expect Peers.showing("north") == "flat at 100"
  })
}

test "a second worker is refused, and the first stops cleanly at SIGTERM" {
  with_north(1, () => {
    first = start_worker()
    second = run_command("sync agency")
    expect second.exit_code == 3 and second.stderr.contains("another worker")
    first.signal(:term)
    expect first.wait_for_exit(1s) == 0
  })
}

test "only one worker carries on if the lock is deleted" {
  with_north(1, () => {
    save_home("barn")
    first = start_worker()
    remove_file("agency/state/lock")
    wait(12s)
    save_home("barn", Sheet { status: "sold" })
    save_home("flat")
    sync()
    save_home("loft", Sheet { price: 200 })
    wait(6s)
    save_home("flat", Sheet { status: "sold" })
    sync()
    expect Peers.showing("north") == "loft at 200" and first.exit_code() == 3
  })
}

test "whenever a worker loses its lock, it sends and saves nothing more" {
  set_time_limit(120s)
  with_lock_lost(_ => {
    if each(true, false) { write_file("agency/state/lock", "") }
    wait(4ms)  // A call or a save may be under way.
    record = read_file("agency/state/north.json")
    since = checkpoint()
    wait(5s)
    expect since.outgoing_calls("").is_empty() and read_file("agency/state/north.json") == record
  })
}

test "whenever a second worker takes the lock, it alone finishes the work" {
  set_time_limit(120s)
  with_lock_lost(_ => sync())
}
