// Which homes get a portal's slots, and how long an unconfirmed call holds one.
import server/scenarios { Peers, set_peer, start_command, wait }
import ./helpers/commands { kill_worker, start_worker, status_of, sync }
import ./helpers/office { PortalEntry, Sheet, north, save_home, save_portals, south }
import ./helpers/portals { Portals }
import ./helpers/setups { with_agency, with_north }

with scenarios, Peers = Portals {}

test "photos go first, and each portal gets the best homes that meet its terms" {
  Peers.open("north", 1)
  Peers.open("south", 2, min_photos: 2)
  with_agency([north, PortalEntry { ..south, slots: 2, min_photos: 2 }], () => {
    save_home("barn", Sheet { price: 200 })
    save_home("flat", Sheet { photos: ["garden.jpg", "garden.jpg", "kitchen.jpg"] })
    _ = start_worker()
    expect Peers.take_events("north") == "photo front, barn at 200"
    expect Peers.showing("south") == "flat at 100"
    expect status_of("barn")
      == "north live at 200; south not live: the portal needs at least 2 usable photos"
    expect status_of("flat") == "north not live: there's no slot for it; south live at 100"
  })
}

test "a sale frees the slot for the best home that's waiting" {
  with_north(1, () => {
    save_home("barn")
    _ = start_worker()
    save_home("flat", Sheet { price: 300 })
    save_home("villa", Sheet { price: 200, priority: 1 })
    wait(5s)
    expect Peers.take_events("north") == "photo front, barn at 100"

    save_home("barn", Sheet { status: "sold" })
    wait(1.5s)
    expect Peers.take_events("north") == "barn withdrawn, photo front, villa at 200"
  })
}

test "when the slots are cut, the worst homes are withdrawn" {
  with_north(3, () => {
    for i, id in ["a", "b", "c"] { save_home(id, Sheet { price: 100 + i }) }
    sync()
    save_portals([PortalEntry { ..north, slots: 1 }])
    sync()
    expect Peers.showing("north") == "c at 102"
  })
}

test "a publication that lands after the sale is withdrawn again, and keeps its slot till then" {
  with_north(1, () => {
    save_home("barn", Sheet { priority: 1 })
    save_home("flat")
    _ = start_worker()
    _ = Peers.take_events("north")

    set_peer("north", :slow(15s))
    save_home("barn", Sheet { price: 90 })
    wait(5s)
    set_peer("north", :ok)
    save_home("barn", Sheet { status: "sold" })
    wait(2s)
    expect Peers.take_events("north") == "barn withdrawn"

    wait(2m)
    expect Peers.take_events("north") == "barn at 90, barn withdrawn, photo front, flat at 100"
  })
}

test "a change that's under way at a kill is in doubt for the portal's whole time after the restart" {
  Peers.open("north", 1)
  with_agency([PortalEntry { ..north, late_seconds: 100 }], () => {
    save_home("barn")
    process = start_worker()
    _ = Peers.take_events("north")

    set_peer("north", :slow(90s))
    save_home("barn", Sheet { price: 90 })
    wait(5s)
    kill_worker(process)
    expect status_of("barn") == "north unconfirmed: to be published at 90"

    set_peer("north", :ok)
    save_home("barn", Sheet { price: 80 })
    _ = start_command("run agency")
    wait(99s)
    expect Peers.take_events("north") == "barn at 90"
    wait(3s)
    expect Peers.take_events("north") == "barn at 80"
  })
}
