// When `sync` ends, and what it reports.
import server/scenarios {
  PeerResponse, Peers, main_host, remove_file, run_command, set_peer, start_command, wait,
}
import ./helpers/commands { complaints, status_of, sync }
import ./helpers/office { Sheet, Slip, save_home, spoil }
import ./helpers/portals { Portals }
import ./helpers/setups { old_barn, usual_grace, with_north, with_old_record }

with scenarios, Peers = Portals {}

test "sync does what's needed and exits, and a second one sends nothing" {
  with_north(1, () => {
    save_home("barn")
    sync()
    expect Peers.take_events("north") == "photo front, barn at 100"
    sync()
    expect Peers.take_events("north") == ""

    remove_file("agency/listings/barn.json")
    expect status_of("barn") == "north live at 100: to be withdrawn, because its file is gone"
    sync()
    expect Peers.take_events("north") == "barn withdrawn"
    expect run_command("status agency").stdout == "north: 0 of 1 slots taken\n"
  })
}

test "sync says so if it runs out of time" {
  with_north(1, () => {
    save_home("barn")
    set_peer("north", each(PeerResponse.down, PeerResponse.stall, PeerResponse.status(500)))
    result = run_command("sync agency --within 30s")
    expect result.exit_code == 1 and result.stderr.contains("some work is left")
  })
}

test "sync says that work is left if its time runs out as it starts" {
  with_north(1, () => {
    save_home("barn")
    sync()
    save_home("barn", Sheet { status: "sold" })
    result = run_command("sync agency --within 0s")
    expect result.exit_code == 1 and result.stderr.contains("some work is left")
  })
}

test "sync doesn't end while an edit is still settling" {
  with_north(1, () => {
    Peers.upload_ms = 1_500
    save_home("barn")
    process = start_command("sync agency")
    wait(500ms)
    save_home("barn", Sheet { price: 90 })
    expect process.wait_for_exit(1m) == 0
    expect Peers.showing("north") == "barn at 90"
  })
}

test "sync doesn't say that the portals are current while it can't see the listings" {
  with_north(1, () => {
    save_home("barn")
    sync()
    save_home("barn", Sheet { status: "sold" })
    set_peer("north", :slow(3s))
    process = start_command("sync agency --within 30s")
    wait(500ms)
    main_host().edit_disk(disk => disk.denied.push("agency/listings"))
    expect process.wait_for_exit(1m) == 1
  })
}

test "sync names a home whose listing has a mistake, whether it's live or not" {
  (id, sheet) = each(("barn", Sheet { ..old_barn, status: "Sold" }), ("flat", Sheet { price: 0 }))
  with_old_record(usual_grace, () => {
    save_home(id, sheet)
    result = run_command("sync agency")
    expect result.exit_code == 1 and result.stdout == "" and result.stderr.contains(id)
    expect status_of("barn").starts_with("north live at 250,000")
    expect not status_of("barn").contains("to be withdrawn")
  })
}

test "sync does its other work, and then gives each mistake as the status does" {
  slip = each(Slip.all)
  with_north(2, () => {
    save_home("barn")
    sync()
    for id in ["cottage", "flat"] { save_home(id) }
    for id in ["barn", "cottage"] { spoil(id, slip) }
    save_home("villa", Sheet { status: "sold", price: 0, photos: ["lost.jpg"] })

    why = status_of("cottage").trim_prefix("north not live: ")
    result = run_command("sync agency")
    expect Peers.showing("north") == "barn at 100, flat at 100"
    expect result.exit_code == 1
    expect complaints(result.stderr) is [first, second]
      and first.starts_with("barn: its listing can't be read (")
      and second == "cottage: {why}"

    for id in ["barn", "cottage"] { save_home(id) }
    sync()
  })
}

test "sync reports a mistake that's made while it runs, whatever the listing said before" {
  before = each(
    Sheet {},
    Sheet { status: "draft" },
    Sheet { is_hidden: true, description: "On Mill Lane" },
  )
  with_north(1, () => {
    Peers.upload_ms = 3_000
    save_home("barn")
    save_home("flat", before)
    process = start_command("sync agency")
    wait(500ms)
    save_home("flat", Sheet { price: 0 })
    expect process.wait_for_exit(1m) == 1
  })
}

test "sync names mistakes even if it runs out of time" {
  with_north(1, () => {
    save_home("barn")
    save_home("flat", Sheet { price: 0 })
    set_peer("north", :down)
    expect complaints(run_command("sync agency --within 5s").stderr) == [
      `flat: its listing can't be read ("price": must be at least 1)`,
      "some work is left, which `publisher status` shows",
    ]
  })
}

test "sync blames no listing for a read that its time limit cut short" {
  limit = each(0..40)
  with_north(1, () => {
    for id in ["barn", "flat"] { save_home(id) }
    set_peer("north", :down, optional: true)
    process = start_command("sync agency --within {1000 + limit}ms")
    wait(900ms)
    save_home("flat", Sheet { price: 90 })
    expect process.wait_for_exit(1m) == 1
    expect complaints(process.stderr()) == ["some work is left, which `publisher status` shows"]
  })
}
