// Lost calls, kills and power cuts. The fake portals check the slots, the photos and the address at
// every call.
import server/scenarios { Peers, run_command, set_peer, wait }
import ./helpers/commands { kill_worker, start_worker, sync }
import ./helpers/office { PortalEntry, Sheet, north, save_home, south, spoil }
import ./helpers/portals { Portals }
import ./helpers/setups { promoted, video, with_agency, with_north, with_stay_of }

with scenarios, Peers = Portals {}

data Edit { home: Int, price: Price, is_sold: Bool, kills_worker: Bool }
type Price = Int where 1 <= it <= 3
type Edits = List<Edit> where it.size <= 8

// The fake portals check the slots, the photos and the address at every call of the next tests.

test "whatever fails, a sale and a price change get through" {
  set_time_limit(120s)
  with_north(2, () => {
    Peers.is_street_secret = true
    for id in ["barn", "flat", "villa"] { save_home(id, Sheet { is_hidden: true }) }
    sync()
    save_home("barn", Sheet { status: "sold" })
    save_home("flat", Sheet { price: 90, is_hidden: true })
    _ = simulate(() => run_command("sync agency --within 3s"))
    sync()
    expect Peers.showing("north") == "flat at 90, villa at 100"
  })
}

test "whatever fails as a home goes live, it's gone once it's sold" {
  set_time_limit(120s)
  with_north(1, () => {
    for id in ["barn", "flat"] { save_home(id) }
    simulate(() => {
      _ = run_command("sync agency --within 3s")
      save_home("barn", Sheet { status: "sold" })
      _ = run_command("sync agency --within 3s")
    })

    save_home("barn", Sheet { status: "sold" })
    sync()
    expect Peers.showing("north") == "flat at 100"
  })
}

test "whatever fails, a hidden street goes, and a grace that has begun isn't put off" {
  set_time_limit(120s)
  with_north(2, () => {
    for id in ["barn", "flat"] { save_home(id) }
    sync()
    spoil("barn", :odd_status)
    _ = run_command("sync agency")
    wait(450s)

    save_home("flat", Sheet { price: 0, is_hidden: true })

    // To the next run, a date that was set back looks just as if less time had passed.
    _ = simulate(except: [:clock_jump], () => run_command("sync agency --within 3s"))
    wait(450s)
    expect run_command("sync agency").exit_code == 1
    expect Peers.showing("north") == ""
  })
}

test "whatever fails, a newcomer costs one home its slot" {
  set_time_limit(120s)
  with_stay_of(0, () => {
    save_home("flat", promoted)
    _ = simulate(() => run_command("sync agency --within 3s"))
    sync()
    expect Peers.showing("north") == "flat at 100, mill at 100"

    // If barn's files can't be read, it's left as it is, so mill makes way, and replaces it later.
    events = Peers.take_events("north")
    (before, some(after)) = events.cut_text("flat at 100") else panic("the flat is live")
    expect before.count("withdrawn") == 1
    expect after.count("withdrawn") == before.count("mill withdrawn")
  })
}

test "whatever fails, a link that was changed or removed doesn't stay up" {
  set_time_limit(120s)
  with_north(2, () => {
    for id in ["barn", "flat"] { save_home(id, Sheet { tour: video }) }
    sync()
    for id in ["barn", "flat"] { save_home(id, Sheet { tour: "https://video.example/v/81" }) }
    _ = simulate(() => run_command("sync agency --within 3s"))

    // One goes back to the link that the portal may last have confirmed.
    save_home("barn", Sheet { tour: video })
    save_home("flat")
    sync()
    expect Peers.showing("north") == "barn at 100, flat at 100"
    expect Peers.tours_shown("north") == [video]
  })
}

test "a day of edits, kills and unreliable portals ends with both portals right" (edits: Edits) {
  set_time_limit(120s)
  Peers.open("north", 1)
  Peers.open("south", 2)
  with_agency([north, PortalEntry { ..south, slots: 2 }], () => {
    var prices: Map<Text, Int> = Map.of_pairs([("0", 1), ("1", 1), ("2", 1)])
    for id, price in prices { save_home(id, Sheet { price }) }
    for name in ["north", "south"] { set_peer(name, :flaky(40)) }

    var process = start_worker()
    for change in edits {
      id = "{change.home.floor_mod(3)}"
      if change.is_sold { prices.swap_remove(id) } else { prices[id] = change.price }
      save_home(id, Sheet {
        price: change.price,
        status: if change.is_sold { "sold" } else { "for_sale" },
      })

      wait(4s)
      if change.kills_worker {
        kill_worker(process)
        process = start_worker()
      }
    }

    for name in ["north", "south"] { set_peer(name, :ok, optional: true) }
    kill_worker(process)
    sync()
    for _, site in Peers.sites {
      expect site.adverts.size == min(site.slots, prices.size)
      for _, body in site.adverts { expect prices.get(body.details.title) == body.details.price }
    }
  })
}
