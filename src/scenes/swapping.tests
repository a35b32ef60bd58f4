// A better home replaces a live one.
import server/scenarios {
  CommandResult, FakeResponse, HostProcess, Peers, remove_file, run_command, set_peer,
  start_command, wait,
}
import ./helpers/commands { expect_queue, kill_worker, start_worker, status_of, sync }
import ./helpers/office {
  PortalEntry, Sheet, Slip, north, save_half_a_photo, save_home, save_portals, spoil,
}
import ./helpers/portals { Portals }
import ./helpers/setups {
  a_week, agreed, bare_flat, bare_loft, promoted, with_agency, with_no_stays_kept, with_stay_of,
}

with scenarios, Peers = Portals {}

// Runs the scene while mill has had its stay, and barn, which is worse, has 30 seconds of its left.
fn with_barn_staying(scene: fn()) {
  with_stay_of(100, () => {
    save_home("barn", Sheet { status: "draft" })
    sync()
    wait(100s)
    save_home("barn", agreed)
    sync()
    wait(70s)
    _ = Peers.take_events("north")
    save_home("flat", promoted)
    scene()
  })
}

// Runs the scene just as barn's withdrawal, to make way for flat, reaches a portal that takes 1.2
// seconds over it. Loft is live and has had its stay too, and shed is waiting.
fn with_swap_under_way(scene: fn(HostProcess)) {
  Peers.open("north", 2)
  with_agency([PortalEntry { ..north, slots: 2, min_stay_seconds: 20, late_seconds: 1 }], () => {
    save_home("barn")
    save_home("loft", Sheet { price: 200 })
    sync()
    wait(20s)
    save_home("flat", promoted)
    save_home("shed", Sheet { price: 300 })
    set_peer("north", :slow(1.2s))
    process = start_command("run agency")
    wait(1.3s)
    set_peer("north", :ok, optional: true)
    _ = Peers.take_events("north")
    scene(process)
  })
}

test "a running worker replaces the worst home when its stay ends, with the photos first" {
  with_stay_of(100, () => {
    save_home("flat", promoted)
    _ = start_command("run agency")
    wait(99.5s)
    expect Peers.take_events("north") == ""
    expect status_of("flat") == "north not live: there's no slot for it"
    wait(2s)
    expect Peers.take_events("north") == "photo garden, barn withdrawn, flat at 100"
    wait(5m)
    expect Peers.take_events("north") == ""
  })
}

test "sync doesn't wait for a stay, which runs through edits, and starts afresh on a return" {
  with_stay_of(100, () => {
    save_home("flat", promoted)
    wait(90s)
    save_home("barn", Sheet { ..agreed, price: 90 })
    sync()
    expect Peers.take_events("north") == "barn at 90"
    wait(10s)
    sync()
    expect Peers.showing("north") == "flat at 100, mill at 100"

    save_home("flat", Sheet { status: "sold" })
    sync()
    save_home("loft")
    wait(90s)
    sync()
    expect Peers.showing("north") == "barn at 90, mill at 100"
    wait(10s)
    sync()
    expect Peers.showing("north") == "loft at 100, mill at 100"
  })
}

test "neither a higher price nor being for sale at a lower priority replaces a home" {
  with_no_stays_kept(a_week, () => {
    save_home("flat", Sheet { ..bare_flat, priority: -1 })
    save_home("loft", Sheet { ..bare_loft, status: "under_offer" })
    expect run_command("sync agency --within 5s") == CommandResult {}
  })
}

test "a home that's left as it is for its photos isn't replaced" {
  with_stay_of(0, () => {
    save_home("barn", Sheet { ..agreed, photos: ["kitchen.jpg"] })
    save_half_a_photo("kitchen.jpg")
    _ = run_command("sync agency")
    save_home("flat", promoted)
    expect_queue("1. flat: replaces mill\n")
  })
}

test "live homes are kept current while the first newcomer's photos fail, and stay if it goes" {
  with_stay_of(0, () => {
    Peers.open("north", 2, min_photos: 0)
    save_portals([PortalEntry { ..north, slots: 2, min_photos: 0, min_stay_seconds: 0 }])
    Peers.takes_uploads = false
    save_home("flat", promoted)
    save_home("loft", Sheet { ..promoted, photos: [] })
    save_home("barn", Sheet { ..agreed, price: 90 })
    expect status_of("barn") == "north live at 100: to be published at 90"
    _ = start_worker()
    expect Peers.take_events("north") == "barn at 90"
    expect status_of("barn") == "north live at 90: to make way for flat"

    for id in ["flat", "loft"] { save_home(id, Sheet { status: "sold" }) }
    wait(5s)
    expect Peers.take_events("north") == "" and status_of("barn") == "north live at 90"
  })
}

test "a newcomer that the portal refuses doesn't keep pushing homes out" {
  (sheet, expected) = each(
    (Sheet { ..promoted, photos: ["blurred.jpg"] }, "photo blurred"),
    (
      Sheet { ..promoted, description: "A bargain" },
      "photo garden, barn withdrawn, flat at 100, photo front, barn at 100",
    ),
  )
  with_stay_of(0, () => {
    save_home("flat", sheet)
    for _ in 0..2 { sync() }
    expect Peers.take_events("north") == expected
  })
}

test "a swap waits while either listing is being edited, even if it's caught half saved" {
  change = each("newcomer", "price", "half saved", "missing")
  with_stay_of(0, () => {
    Peers.upload_ms = 1_500
    save_home("flat", promoted)
    _ = start_command("run agency")
    wait(500ms)
    match change {
      "newcomer" => save_home("flat", Sheet { ..promoted, description: "Bright" })
      "price" => save_home("barn", Sheet { ..agreed, price: 90 })
      "half saved" => spoil("barn", :empty)
      else => remove_file("agency/listings/barn.json")
    }

    wait(1.4s)
    save_home("barn", agreed)
    wait(1s)
    expect Peers.showing("north") == "barn at 100, mill at 100"
    wait(3s)
    expect Peers.take_events("north") == "photo garden, barn withdrawn, flat at 100"
  })
}

test "a newcomer moves on to a worse home only if its first withdrawal had no effect" {
  (code, loser) = each((403, "barn"), (500, "mill"))
  with_barn_staying(() => {
    Peers.fail_withdrawals(["barn", "mill"], FakeResponse { status: code })
    _ = run_command("sync agency --within 5s")
    Peers.fail_withdrawals(["barn", "mill"], FakeResponse { status: 403 })
    _ = run_command("sync agency --within 5s")
    expect status_of("mill").contains("to be withdrawn, because flat takes its slot; the last try")

    wait(30s)
    expect status_of("flat") == "north not live: to replace {loser}"
    Peers.accept_withdrawals()
    sync()

    // Once it's out, mill is a newcomer in its turn.
    sequel = if loser == "mill" { ", photo front, barn withdrawn, mill at 100" } else { "" }
    expect Peers.take_events("north") == "photo garden, {loser} withdrawn, flat at 100{sequel}"
  })
}

test "if its newcomer is sold, a home stays unless its withdrawal may have had an effect" {
  (code, status, events) = each(
    (403, "live at 100", "photo garden"),
    (
      500,
      "unconfirmed: to be withdrawn, because it has given up its slot; the last try failed (status 500)",
      "photo garden, mill withdrawn, photo front, mill at 100",
    ),
  )
  with_barn_staying(() => {
    Peers.fail_withdrawals(["barn", "mill"], FakeResponse { status: code })
    _ = run_command("sync agency --within 5s")
    Peers.accept_withdrawals()
    save_home("flat", Sheet { status: "sold" })
    expect status_of("mill") == "north {status}"
    sync()
    expect Peers.take_events("north") == events
  })
}

test "turning swaps off calls off one whose withdrawal is unconfirmed" {
  with_barn_staying(() => {
    Peers.fail_withdrawals(["barn", "mill"], FakeResponse { status: 500 })
    _ = run_command("sync agency --within 5s")
    save_portals([PortalEntry { ..north, slots: 2 }])
    sync()
    expect Peers.take_events("north") == "photo garden, photo front, mill at 100"
    save_portals([PortalEntry { ..north, slots: 2, min_stay_seconds: a_week }])
    expect status_of("mill") == "north live at 100"
  })
}

test "a home that's over a lowered limit doesn't inherit a newcomer's slot" {
  with_barn_staying(() => {
    for id in ["a", "b", "c", "d"] { save_home(id, agreed) }
    save_home("flat", Sheet { status: "draft" })
    Peers.open("north", 6, min_photos: 0)
    save_portals([PortalEntry { ..north, slots: 6 }])
    sync()

    // Mill's withdrawal is the first, and is confirmed while the others are turned down.
    save_home("flat", Sheet { ..promoted, photos: [] })
    save_portals([PortalEntry { ..north, slots: 1, min_photos: 0, min_stay_seconds: 100 }])
    Peers.fail_withdrawals(["a", "b", "c", "d", "barn"], FakeResponse { status: 403 })
    _ = run_command("sync agency --within 5s")
    Peers.accept_withdrawals()
    sync()
    expect Peers.showing("north") == "flat at 100"
  })
}

test "a newcomer that's half saved during its swap costs one home its slot" {
  with_swap_under_way(_ => {
    spoil("flat", :empty)
    wait(1.5s)
    save_home("flat", promoted)
    wait(1m)
    expect Peers.take_events("north") == "barn withdrawn, flat at 100"
  })
}

test "a freed slot waits for its newcomer, whatever its file briefly says, even at a restart" {
  set_time_limit(120s)
  with_swap_under_way(process => {
    // The worker meets the save in a scan, as it's about to send the advert, or as it starts.
    (delay, restarts) = each((0s, false), (1s, false), (1s, true))
    wait(delay)
    match each("slip", "missing", "edit") {
      "slip" => spoil("flat", each(Slip.all))
      "missing" => remove_file("agency/listings/flat.json")
      else => save_home(
        "flat",
        each(
          Sheet { ..promoted, priority: 0 },
          Sheet { ..promoted, photos: [] },
          Sheet { ..promoted, status: "draft" },
          Sheet { ..promoted, is_hidden: true, description: "On Mill Lane" },
        ),
      )
    }

    if restarts {
      kill_worker(process)
      _ = start_command("run agency")
    }

    wait(1.5s)
    save_home("flat", promoted)
    wait(10s)
    expect Peers.take_events("north").replace("photo garden, ", "") == "barn withdrawn, flat at 100"
  })
}

test "a newcomer that's still ineligible loses the slot, and is a newcomer again once it's mended" {
  with_swap_under_way(_ => {
    spoil("flat", :bad_tour)
    wait(4s)
    expect Peers.take_events("north") == "barn withdrawn, photo front, shed at 300"
    save_home("flat", promoted)
    wait(5s)
    expect Peers.take_events("north") == "loft withdrawn, flat at 100"
  })
}

test "a freed slot waits for no other home's edit" {
  with_swap_under_way(_ => {
    spoil(each("barn", "loft", "shed"), :empty)
    wait(1.5s)
    expect Peers.take_events("north") == "barn withdrawn, flat at 100"
  })
}

test "no slot waits for a newcomer whose own went to a better home" {
  with_swap_under_way(_ => {
    for id in ["loft", "villa"] { save_home(id, Sheet { priority: 2 }) }
    wait(10s)
    expect Peers.showing("north") == "loft at 100, villa at 100"
    spoil("flat", :empty)
    save_home("loft", Sheet { status: "sold" })
    wait(1.5s)
    expect Peers.showing("north") == "shed at 300, villa at 100"
  })
}
