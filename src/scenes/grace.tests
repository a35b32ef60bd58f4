// How long a home stays up while its `status` or `is_hidden` can't be read.
import server/scenarios {
  Peers, main_host, move_clock, remove_file, run_command, set_peer, start_command, wait,
}
import ./helpers/commands { kill_worker, start_worker, status_of }
import ./helpers/office { PortalEntry, Sheet, Slip, north, save_home, save_portals, spoil }
import ./helpers/portals { Portals }
import ./helpers/setups { with_barn_live }

with scenarios, Peers = Portals {}

// A save, and then a worker that sees it: a sync, or one that's killed before its first scan.
data Visit { slip: Slip?, is_killed: Bool, is_much_later: Bool }
type Visits = List<Visit> where it.size <= 8

test "a sale that can't be read frees the slot after a quarter of an hour" {
  with_barn_live(() => {
    spoil("barn", each(Slip.odd_status, Slip.stray_comma, Slip.utf16))
    wait(1h)  // No worker has seen it yet, so this doesn't count.
    _ = run_command("sync agency")
    wait(899s)
    _ = run_command("sync agency")
    expect status_of("barn").starts_with("north live at 100: left as it is, because")

    wait(1s)
    expect status_of("barn")
      .starts_with("north live at 100: to be withdrawn, because its listing can't be read (")
    _ = run_command("sync agency")
    expect Peers.take_events("north") == "barn withdrawn, photo front, flat at 100"
  })
}

test "a home goes just when its grace ends, through any saves and restarts" (visits: Visits) {
  set_time_limit(120s)
  with_barn_live(() => {
    var unreadable_for: Duration? = none
    for visit in visits {
      gap = if visit.is_much_later { 1000s } else { 500s }
      wait(gap)
      save_home("barn", Sheet { priority: 1 })
      if visit.slip is some(slip) { spoil("barn", slip) }
      is_unreadable = visit.slip is some(slip) and not (slip.keeps_status and slip.keeps_is_hidden)
      so_far = unreadable_for.map(time => time + gap) else 0s
      unreadable_for = if is_unreadable { so_far } else { none }

      if visit.is_killed {
        process = start_command("run agency")
        wait(500ms)
        kill_worker(process)
      } else {
        _ = run_command("sync agency")
      }

      is_over = is_unreadable and so_far >= 900s
      expect Peers.showing("north") == if is_over { "flat at 100" } else { "barn at 100" }
      if is_over { break }
    }
  })
}

test "a running worker withdraws a home when its grace ends, though the bad saves never stop" {
  with_barn_live(() => {
    save_portals([PortalEntry { ..north, grace_seconds: 10 }])
    _ = start_worker()
    for second in 0..12 {
      if second <= 10 { expect Peers.showing("north") == "barn at 100" }
      save_home("barn")
      spoil("barn", if second % 2 == 0 { :odd_status } else { :no_is_hidden })
      if second == 5 { remove_file("agency/listings/barn.json") }  // Some editors do, as they save.
      wait(1s)
    }

    expect Peers.showing("north") == "flat at 100"
  })
}

test "with no grace, a home goes as soon as its file has settled" {
  with_barn_live(() => {
    save_portals([PortalEntry { ..north, grace_seconds: 0 }])
    _ = start_worker()
    spoil("barn", :empty)
    wait(1s)
    save_home("barn", Sheet { priority: 1 })
    wait(5s)
    expect Peers.take_events("north") == ""

    spoil("barn", :empty)
    wait(3.5s)
    expect Peers.showing("north") == "flat at 100"
  })
}

test "a date that's set back starts the grace again, and no more" {
  with_barn_live(() => {
    spoil("barn", :odd_status)
    _ = run_command("sync agency")
    move_clock(-24h)
    _ = run_command("sync agency")
    expect Peers.showing("north") == "barn at 100"
    wait(900s)
    _ = run_command("sync agency")
    expect Peers.showing("north") == "flat at 100"
  })
}

test "grace is counted while a sale's withdrawal is still waiting" {
  with_barn_live(() => {
    set_peer("north", :down)
    save_home("barn", Sheet { status: "sold" })
    process = start_worker()
    spoil("barn", :stray_comma)
    wait(2s)
    process.signal(:kill)
    wait(900s)
    set_peer("north", :ok)
    _ = run_command("sync agency")
    expect Peers.showing("north") == "flat at 100"
  })
}

test "while listings/ can't be read, no grace begins, but one that has begun runs out" {
  has_begun = each(true, false)
  with_barn_live(() => {
    save_portals([PortalEntry { ..north, grace_seconds: 10 }])
    if has_begun { spoil("barn", :odd_status) }
    _ = start_worker()
    main_host().edit_disk(disk => disk.denied.push("agency/listings"))
    wait(20s)
    expect Peers.showing("north").contains("barn") == not has_begun
  })
}
