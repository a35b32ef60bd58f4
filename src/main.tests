// These tests run the real main on a simulated machine.
import server/scenarios {
  CommandResult, FakeResponse, HostProcess, Peers, remove_file, run_command, set_peer,
  start_command, wait,
}
import ./scenes/helpers/commands { expect_queue, kill_worker, start_worker, status_of, sync }
import ./scenes/helpers/office {
  PortalEntry, Sheet, Slip, north, save_half_a_photo, save_home, save_portals, south, spoil,
}
import ./scenes/helpers/portals { Portals }
import ./scenes/helpers/setups {
  a_week, agreed, bare_barn, bare_flat, bare_loft, no_swaps, promoted, video, with_agency,
  with_no_stays_kept, with_north, with_stay_of,
}

with scenarios, Peers = Portals {}

test "a running worker replaces the worst home when its stay ends, with the photos first" {
  with_stay_of(100, () => {
    save_home("flat", promoted)
    _ = start_command("run agency")
    wait(99.5s)
    expect Peers.take_events("north") == ""
    expect status_of("flat") == "north not live: there's no slot for it"
    wait(2s)
    expect Peers.take_events("north") == "photo garden, barn withdrawn, flat at 100"
    wait(5m)
    expect Peers.take_events("north") == ""
  })
}

test "sync doesn't wait for a stay, which runs through edits, and starts afresh on a return" {
  with_stay_of(100, () => {
    save_home("flat", promoted)
    wait(90s)
    save_home("barn", Sheet { ..agreed, price: 90 })
    sync()
    expect Peers.take_events("north") == "barn at 90"
    wait(10s)
    sync()
    expect Peers.showing("north") == "flat at 100, mill at 100"

    save_home("flat", Sheet { status: "sold" })
    sync()
    save_home("loft")
    wait(90s)
    sync()
    expect Peers.showing("north") == "barn at 90, mill at 100"
    wait(10s)
    sync()
    expect Peers.showing("north") == "loft at 100, mill at 100"
  })
}

test "live homes are kept current while the first newcomer's photos fail, and stay if it goes" {
  with_stay_of(0, () => {
    Peers.open("north", 2, min_photos: 0)
    save_portals([PortalEntry { ..north, slots: 2, min_photos: 0, min_stay_seconds: 0 }])
    Peers.takes_uploads = false
    save_home("flat", promoted)
    save_home("loft", Sheet { ..promoted, photos: [] })
    save_home("barn", Sheet { ..agreed, price: 90 })
    expect status_of("barn") == "north live at 100: to be published at 90"
    _ = start_worker()
    expect Peers.take_events("north") == "barn at 90"
    expect status_of("barn") == "north live at 90: to make way for flat"

    for id in ["flat", "loft"] { save_home(id, Sheet { status: "sold" }) }
    wait(5s)
    expect Peers.take_events("north") == "" and status_of("barn") == "north live at 90"
  })
}

test "a newcomer that the portal refuses doesn't keep pushing homes out" {
  (sheet, expected) = each(
    (Sheet { ..promoted, photos: ["blurred.jpg"] }, "photo blurred"),
    (
      Sheet { ..promoted, description: "A bargain" },
      "photo garden, barn withdrawn, flat at 100, photo front, barn at 100",
    ),
  )
  with_stay_of(0, () => {
    save_home("flat", sheet)
    for _ in 0..2 { sync() }
    expect Peers.take_events("north") == expected
  })
}

test "a swap waits while either listing is being edited, even if it's caught half saved" {
  change = each("newcomer", "price", "half saved", "missing")
  with_stay_of(0, () => {
    Peers.upload_ms = 1_500
    save_home("flat", promoted)
    _ = start_command("run agency")
    wait(500ms)
    match change {
      "newcomer" => save_home("flat", Sheet { ..promoted, description: "Bright" })
      "price" => save_home("barn", Sheet { ..agreed, price: 90 })
      "half saved" => spoil("barn", :empty)
      else => remove_file("agency/listings/barn.json")
    }

    wait(1.4s)
    save_home("barn", agreed)
    wait(1s)
    expect Peers.showing("north") == "barn at 100, mill at 100"
    wait(3s)
    expect Peers.take_events("north") == "photo garden, barn withdrawn, flat at 100"
  })
}

// Runs the scene while mill has had its stay, and barn, which is worse, has 30 seconds of its left.
fn with_barn_staying(scene: fn()) {
  with_stay_of(100, () => {
    save_home("barn", Sheet { status: "draft" })
    sync()
    wait(100s)
    save_home("barn", agreed)
    sync()
    wait(70s)
    _ = Peers.take_events("north")
    save_home("flat", promoted)
    scene()
  })
}

test "a newcomer moves on to a worse home only if its first withdrawal had no effect" {
  (code, loser) = each((403, "barn"), (500, "mill"))
  with_barn_staying(() => {
    Peers.fail_withdrawals(["barn", "mill"], FakeResponse { status: code })
    _ = run_command("sync agency --within 5s")
    Peers.fail_withdrawals(["barn", "mill"], FakeResponse { status: 403 })
    _ = run_command("sync agency --within 5s")
    expect status_of("mill").contains("to be withdrawn, because flat takes its slot; the last try")

    wait(30s)
    expect status_of("flat") == "north not live: to replace {loser}"
    Peers.accept_withdrawals()
    sync()

    // Once it's out, mill is a newcomer in its turn.
    sequel = if loser == "mill" { ", photo front, barn withdrawn, mill at 100" } else { "" }
    expect Peers.take_events("north") == "photo garden, {loser} withdrawn, flat at 100{sequel}"
  })
}

test "if its newcomer is sold, a home stays unless its withdrawal may have had an effect" {
  (code, status, events) = each(
    (403, "live at 100", "photo garden"),
    (
      500,
      "unconfirmed: to be withdrawn, because it has given up its slot; the last try failed (status 500)",
      "photo garden, mill withdrawn, photo front, mill at 100",
    ),
  )
  with_barn_staying(() => {
    Peers.fail_withdrawals(["barn", "mill"], FakeResponse { status: code })
    _ = run_command("sync agency --within 5s")
    Peers.accept_withdrawals()
    save_home("flat", Sheet { status: "sold" })
    expect status_of("mill") == "north {status}"
    sync()
    expect Peers.take_events("north") == events
  })
}

test "turning swaps off calls off one whose withdrawal is unconfirmed" {
  with_barn_staying(() => {
    Peers.fail_withdrawals(["barn", "mill"], FakeResponse { status: 500 })
    _ = run_command("sync agency --within 5s")
    save_portals([PortalEntry { ..north, slots: 2 }])
    sync()
    expect Peers.take_events("north") == "photo garden, photo front, mill at 100"
    save_portals([PortalEntry { ..north, slots: 2, min_stay_seconds: a_week }])
    expect status_of("mill") == "north live at 100"
  })
}

test "a home that's over a lowered limit doesn't inherit a newcomer's slot" {
  with_barn_staying(() => {
    for id in ["a", "b", "c", "d"] { save_home(id, agreed) }
    save_home("flat", Sheet { status: "draft" })
    Peers.open("north", 6, min_photos: 0)
    save_portals([PortalEntry { ..north, slots: 6 }])
    sync()

    // Mill's withdrawal is the first, and is confirmed while the others are turned down.
    save_home("flat", Sheet { ..promoted, photos: [] })
    save_portals([PortalEntry { ..north, slots: 1, min_photos: 0, min_stay_seconds: 100 }])
    Peers.fail_withdrawals(["a", "b", "c", "d", "barn"], FakeResponse { status: 403 })
    _ = run_command("sync agency --within 5s")
    Peers.accept_withdrawals()
    sync()
    expect Peers.showing("north") == "flat at 100"
  })
}

// Runs the scene just as barn's withdrawal, to make way for flat, reaches a portal that takes 1.2
// seconds over it. Loft is live and has had its stay too, and shed is waiting.
fn with_swap_under_way(scene: fn(HostProcess)) {
  Peers.open("north", 2)
  with_agency([PortalEntry { ..north, slots: 2, min_stay_seconds: 20, late_seconds: 1 }], () => {
    save_home("barn")
    save_home("loft", Sheet { price: 200 })
    sync()
    wait(20s)
    save_home("flat", promoted)
    save_home("shed", Sheet { price: 300 })
    set_peer("north", :slow(1.2s))
    process = start_command("run agency")
    wait(1.3s)
    set_peer("north", :ok, optional: true)
    _ = Peers.take_events("north")
    scene(process)
  })
}

test "a newcomer that's half saved during its swap costs one home its slot" {
  with_swap_under_way(_ => {
    spoil("flat", :empty)
    wait(1.5s)
    save_home("flat", promoted)
    wait(1m)
    expect Peers.take_events("north") == "barn withdrawn, flat at 100"
  })
}

test "a freed slot waits for its newcomer, whatever its file briefly says, even at a restart" {
  set_time_limit(120s)
  with_swap_under_way(process => {
    // The worker meets the save in a scan, as it's about to send the advert, or as it starts.
    (delay, restarts) = each((0s, false), (1s, false), (1s, true))
    wait(delay)
    match each("slip", "missing", "edit") {
      "slip" => spoil("flat", each(Slip.all))
      "missing" => remove_file("agency/listings/flat.json")
      else => save_home(
        "flat",
        each(
          Sheet { ..promoted, priority: 0 },
          Sheet { ..promoted, photos: [] },
          Sheet { ..promoted, status: "draft" },
          Sheet { ..promoted, is_hidden: true, description: "On Mill Lane" },
        ),
      )
    }

    if restarts {
      kill_worker(process)
      _ = start_command("run agency")
    }

    wait(1.5s)
    save_home("flat", promoted)
    wait(10s)
    expect Peers.take_events("north").replace("photo garden, ", "") == "barn withdrawn, flat at 100"
  })
}

test "a newcomer that's still ineligible loses the slot, and is a newcomer again once it's mended" {
  with_swap_under_way(_ => {
    spoil("flat", :bad_tour)
    wait(4s)
    expect Peers.take_events("north") == "barn withdrawn, photo front, shed at 300"
    save_home("flat", promoted)
    wait(5s)
    expect Peers.take_events("north") == "loft withdrawn, flat at 100"
  })
}

test "a freed slot waits for no other home's edit" {
  with_swap_under_way(_ => {
    spoil(each("barn", "loft", "shed"), :empty)
    wait(1.5s)
    expect Peers.take_events("north") == "barn withdrawn, flat at 100"
  })
}

test "no slot waits for a newcomer whose own went to a better home" {
  with_swap_under_way(_ => {
    for id in ["loft", "villa"] { save_home(id, Sheet { priority: 2 }) }
    wait(10s)
    expect Peers.showing("north") == "loft at 100, villa at 100"
    spoil("flat", :empty)
    save_home("loft", Sheet { status: "sold" })
    wait(1.5s)
    expect Peers.showing("north") == "shed at 300, villa at 100"
  })
}

test "neither a higher price nor being for sale at a lower priority replaces a home" {
  with_no_stays_kept(a_week, () => {
    save_home("flat", Sheet { ..bare_flat, priority: -1 })
    save_home("loft", Sheet { ..bare_loft, status: "under_offer" })
    expect run_command("sync agency --within 5s") == CommandResult {}
  })
}

test "a home that's left as it is for its photos isn't replaced" {
  with_stay_of(0, () => {
    save_home("barn", Sheet { ..agreed, photos: ["kitchen.jpg"] })
    save_half_a_photo("kitchen.jpg")
    _ = run_command("sync agency")
    save_home("flat", promoted)
    expect_queue("1. flat: replaces mill\n")
  })
}

test "adding, changing or removing a link sends the advert to every portal, with no uploads" {
  for name in ["north", "south"] { Peers.open(name, 1) }
  with_agency([north, PortalEntry { ..south, max_description: 10 }], () => {
    is_hidden = each(false, true)
    save_home("barn", Sheet { is_hidden })
    _ = start_worker()
    for name in ["north", "south"] { _ = Peers.take_events(name) }

    tours: List<Text?> = [video, `https://Vidéo.example/a/../%7e"\<b>#`, none]
    for tour in tours {
      save_home("barn", Sheet { is_hidden, tour })
      wait(5s)
      for name in ["north", "south"] {
        expect Peers.take_events(name) == "barn at 100"
        expect Peers.sites[name].adverts.values().map(body => body.details.tour) == [tour]
      }
    }
  })
}

test "a link doesn't count toward the description's limit" {
  with_agency([PortalEntry { ..north, slots: 2, min_photos: 0, max_description: 10 }], () => {
    save_home("flat", Sheet { ..bare_flat, tour: video })
    expect status_of("flat") == "north not live: to be published at 120,000"
  })
}

test "a link plays no part in a home's rank" {
  with_no_stays_kept(0, () => {
    save_home("flat", Sheet { ..bare_flat, priority: 0, tour: video })
    expect_queue("1. loft: replaces barn\n2. flat: waits\n")
  })
}

test "a new link makes a refused home a newcomer again" {
  with_stay_of(0, () => {
    for tour in [video, "https://video.example/v/81"] {
      save_home("flat", Sheet { ..promoted, description: "A bargain", tour })
      for _ in 0..2 { sync() }
      expect Peers.take_events("north").count("barn withdrawn") == 1
    }
  })
}

test "an old link doesn't stay up when the portal refuses the advert without it" {
  with_north(1, () => {
    save_home("barn", Sheet { tour: video })
    sync()
    Peers.advert_status = 422
    save_home("barn")
    sync()
    expect Peers.showing("north") == ""
  })
}

test "sync names a tour that isn't a link, and leaves its home as it is" {
  tour: Text = each("http://video.example/v/81", "https://video.example/v/81 ", "https://", "")
  (id, sheet) = each(("barn", bare_barn), ("flat", bare_flat))
  with_no_stays_kept(no_swaps, () => {
    save_home(id, Sheet { ..sheet, tour })
    why = `its listing can't be read ("tour": must be an https:// link with no spaces, line breaks `
      + "or control characters)"
    expect run_command("sync agency")
      == CommandResult { exit_code: 1, stderr: "publisher: {id}: {why}\n" }

    expect status_of("barn").contains("left as it is") == (id == "barn")
  })
}

test "a sale counts even if its tour isn't a link" {
  with_no_stays_kept(no_swaps, () => {
    save_home("barn", Sheet { ..bare_barn, status: "sold", tour: "to follow" })
    expect status_of("barn") == "north live at 250,000: to be withdrawn, because its status is sold"
  })
}

// The fake portals check the slots, the photos and the address at every call of the next tests.

test "whatever fails, a sale and a price change get through" {
  set_time_limit(120s)
  with_north(2, () => {
    Peers.is_street_secret = true
    for id in ["barn", "flat", "villa"] { save_home(id, Sheet { is_hidden: true }) }
    sync()
    save_home("barn", Sheet { status: "sold" })
    save_home("flat", Sheet { price: 90, is_hidden: true })
    _ = simulate(() => run_command("sync agency --within 3s"))
    sync()
    expect Peers.showing("north") == "flat at 90, villa at 100"
  })
}

test "whatever fails as a home goes live, it's gone once it's sold" {
  set_time_limit(120s)
  with_north(1, () => {
    for id in ["barn", "flat"] { save_home(id) }
    simulate(() => {
      _ = run_command("sync agency --within 3s")
      save_home("barn", Sheet { status: "sold" })
      _ = run_command("sync agency --within 3s")
    })

    save_home("barn", Sheet { status: "sold" })
    sync()
    expect Peers.showing("north") == "flat at 100"
  })
}

test "whatever fails, a hidden street goes, and a grace that has begun isn't put off" {
  set_time_limit(120s)
  with_north(2, () => {
    for id in ["barn", "flat"] { save_home(id) }
    sync()
    spoil("barn", :odd_status)
    _ = run_command("sync agency")
    wait(450s)

    save_home("flat", Sheet { price: 0, is_hidden: true })

    // To the next run, a date that was set back looks just as if less time had passed.
    _ = simulate(except: [:clock_jump], () => run_command("sync agency --within 3s"))
    wait(450s)
    expect run_command("sync agency").exit_code == 1
    expect Peers.showing("north") == ""
  })
}

test "whatever fails, a newcomer costs one home its slot" {
  set_time_limit(120s)
  with_stay_of(0, () => {
    save_home("flat", promoted)
    _ = simulate(() => run_command("sync agency --within 3s"))
    sync()
    expect Peers.showing("north") == "flat at 100, mill at 100"

    // If barn's files can't be read, it's left as it is, so mill makes way, and replaces it later.
    events = Peers.take_events("north")
    (before, some(after)) = events.cut_text("flat at 100") else panic("the flat is live")
    expect before.count("withdrawn") == 1
    expect after.count("withdrawn") == before.count("mill withdrawn")
  })
}

test "whatever fails, a link that was changed or removed doesn't stay up" {
  set_time_limit(120s)
  with_north(2, () => {
    for id in ["barn", "flat"] { save_home(id, Sheet { tour: video }) }
    sync()
    for id in ["barn", "flat"] { save_home(id, Sheet { tour: "https://video.example/v/81" }) }
    _ = simulate(() => run_command("sync agency --within 3s"))

    // One goes back to the link that the portal may last have confirmed.
    save_home("barn", Sheet { tour: video })
    save_home("flat")
    sync()
    expect Peers.showing("north") == "barn at 100, flat at 100"
    expect Peers.tours_shown("north") == [video]
  })
}

data Edit { home: Int, price: Price, is_sold: Bool, kills_worker: Bool }
type Price = Int where 1 <= it <= 3
type Edits = List<Edit> where it.size <= 8

test "a day of edits, kills and unreliable portals ends with both portals right" (edits: Edits) {
  set_time_limit(120s)
  Peers.open("north", 1)
  Peers.open("south", 2)
  with_agency([north, PortalEntry { ..south, slots: 2 }], () => {
    var prices: Map<Text, Int> = Map.of_pairs([("0", 1), ("1", 1), ("2", 1)])
    for id, price in prices { save_home(id, Sheet { price }) }
    for name in ["north", "south"] { set_peer(name, :flaky(40)) }

    var process = start_worker()
    for change in edits {
      id = "{change.home.floor_mod(3)}"
      if change.is_sold { prices.swap_remove(id) } else { prices[id] = change.price }
      save_home(id, Sheet {
        price: change.price,
        status: if change.is_sold { "sold" } else { "for_sale" },
      })

      wait(4s)
      if change.kills_worker {
        kill_worker(process)
        process = start_worker()
      }
    }

    for name in ["north", "south"] { set_peer(name, :ok, optional: true) }
    kill_worker(process)
    sync()
    for _, site in Peers.sites {
      expect site.adverts.size == min(site.slots, prices.size)
      for _, body in site.adverts { expect prices.get(body.details.title) == body.details.price }
    }
  })
}
