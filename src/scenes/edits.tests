// Agents' edits, and the portals' refusals of them.
import server/scenarios { Peers, set_peer, wait }
import ./helpers/commands { start_worker, status_of, sync }
import ./helpers/office { Sheet, save_home, save_photo }
import ./helpers/portals { Portals }
import ./helpers/setups { with_north }

with scenarios, Peers = Portals {}

test "rapid edits become one change, and only new photos are uploaded" {
  with_north(1, () => {
    save_home("barn")
    _ = start_worker()
    _ = Peers.take_events("north")
    for price in 101..=109 {
      save_home("barn", Sheet { price, photos: ["front.jpg", "garden.jpg"] })
      wait(700ms)
    }

    wait(5s)
    expect Peers.take_events("north") == "photo garden, barn at 109"

    save_photo("front.jpg", "repainted")
    wait(15s)
    expect Peers.take_events("north") == "photo repainted, barn at 109"
  })
}

test "a new listing with a byte order mark is advertised only if it's on the market" {
  with_north(5, () => {
    for status in ["draft", "withdrawn", "sold", "for_sale", "under_offer"] {
      save_home(status, Sheet { status, has_byte_order_mark: true })
    }

    sync()
    expect Peers.showing("north") == "for_sale at 100, under_offer at 100"
    for status in ["draft", "withdrawn", "sold"] {
      expect status_of(status) == "north not live: its status is {status}"
    }
  })
}

test "agents see why a portal refused a home or a photo, and the slot goes to the next home" {
  with_north(1, () => {
    save_home("barn", Sheet { price: 300, description: "A bargain" })
    save_home("flat", Sheet { price: 200, photos: ["blurred.jpg"] })
    save_home("villa", Sheet { photos: ["blurred.jpg", "garden.jpg"] })
    _ = start_worker()
    expect status_of("barn") == "north not live: the portal refused it (no sales talk)"
    expect status_of("flat")
      == "north not live: the portal needs at least 1 usable photo; "
        + "north photo blurred.jpg was refused (blurred)"
    expect status_of("villa") == "north live at 100; north photo blurred.jpg was refused (blurred)"

    _ = Peers.take_events("north")
    wait(9m)
    expect Peers.take_events("north") == ""
  })
}

test "taking a home off the market forgets its refused advert and photo" {
  with_north(1, () => {
    sheet = Sheet { description: "A bargain", photos: ["blurred.jpg", "front.jpg"] }
    save_home("barn", sheet)
    _ = start_worker()
    expect Peers.take_events("north") == "photo blurred, photo front, barn at 100"

    save_home("barn", Sheet { ..sheet, status: "draft" })
    wait(5s)
    save_home("barn", sheet)
    wait(5s)
    expect Peers.take_events("north") == "photo blurred, photo front, barn at 100"
  })
}

test "a refused home is sent again after a sync has seen it as a draft" {
  with_north(1, () => {
    save_home("barn")
    set_peer("north", :status(422))
    sync()
    set_peer("north", :ok)
    save_home("barn", Sheet { status: "draft" })
    sync()
    save_home("barn")
    sync()
    expect Peers.showing("north") == "barn at 100"
  })
}

test "a home whose change is refused is withdrawn, and returns when it's mended" {
  with_north(1, () => {
    save_home("barn")
    _ = start_worker()
    save_home("barn", Sheet { price: 90, description: "A bargain" })
    wait(5s)
    expect Peers.showing("north") == ""
    save_home("barn", Sheet { price: 90 })
    wait(5s)
    expect Peers.showing("north") == "barn at 90"
  })
}
