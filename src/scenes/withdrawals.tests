// Sales, and the withdrawals that follow them.
import server/scenarios {
  FakeResponse, Peers, run_command, set_peer, start_command, wait, write_file,
}
import ./helpers/commands { start_worker, status_of, sync }
import ./helpers/office { PortalEntry, Sheet, north, save_home, south }
import ./helpers/portals { Portals }
import ./helpers/setups { with_agency, with_north }

with scenarios, Peers = Portals {}

fn pause(status: Int, seconds: Int) -> FakeResponse {
  FakeResponse { status, headers: [("Retry-After", "{seconds}")] }
}

// Runs the scene with these homes live on north, and then all sold.
fn with_all_sold(ids: [Text], scene: fn()) {
  with_north(ids.size, () => {
    for id in ids { save_home(id) }
    sync()
    _ = Peers.take_events("north")
    for id in ids { save_home(id, Sheet { status: "sold" }) }
    scene()
  })
}

test "a sale interrupts the home's uploads, and it never goes live" {
  with_north(1, () => {
    Peers.upload_ms = 60_000
    save_home("barn", Sheet { price: 200, photos: ["front.jpg", "garden.jpg", "kitchen.jpg"] })
    save_home("flat")
    _ = start_worker()

    Peers.upload_ms = 0
    save_home("barn", Sheet { status: "sold" })
    wait(2s)
    expect Peers.showing("north") == "flat at 100"
    wait(2m)
    expect not Peers.take_events("north").contains("barn")
  })
}

test "a home whose uploads were interrupted goes live if it's put back on the market" {
  with_north(1, () => {
    Peers.upload_ms = 60_000
    save_home("barn")
    _ = start_worker()
    save_home("barn", Sheet { status: "withdrawn" })
    wait(5s)

    Peers.upload_ms = 100
    save_home("barn")
    wait(5s)
    expect Peers.showing("north") == "barn at 100"
  })
}

test "a withdrawal waits neither for its own home's uploads nor for another's" {
  with_north(2, () => {
    save_home("barn")
    _ = start_worker()

    Peers.upload_ms = 60_000
    save_home(each("barn", "flat"), Sheet { photos: ["blurred.jpg", "garden.jpg", "kitchen.jpg"] })
    wait(5s)
    save_home("barn", Sheet { status: "sold" })
    wait(1.5s)
    expect Peers.showing("north") == ""
  })
}

test "a sale is acted on at once on every portal, while all of them are busy with uploads" {
  for name in ["north", "south"] { Peers.open(name, 2) }
  with_agency([PortalEntry { ..north, slots: 2 }, PortalEntry { ..south, slots: 2 }], () => {
    save_home("barn")
    _ = start_worker()

    Peers.upload_ms = 60_000
    save_home(each("barn", "flat"), Sheet { photos: ["blurred.jpg", "garden.jpg", "kitchen.jpg"] })
    wait(5s)
    save_home("barn", Sheet { status: "sold" })
    wait(1.5s)
    expect Peers.showing("north") == "" and Peers.showing("south") == ""
  })
}

test "a sale that's saved with a byte order mark frees the slot" {
  with_north(1, () => {
    save_home("barn", Sheet { price: 250_000 })
    save_home("flat", Sheet { price: 120_000 })
    sync()
    expect Peers.take_events("north") == "photo front, barn at 250000"

    if each(true, false) {
      save_home("barn", Sheet { status: "sold", price: 250_000, has_byte_order_mark: true })
    } else {
      write_file(
        "agency/listings/barn.json",
        "\u{feff}" + `{"status": "sold", "price": "ask"}` + "\r\n",
      )
    }

    sync()
    expect Peers.take_events("north") == "barn withdrawn, photo front, flat at 120000"
    expect status_of("barn") == "north not live: its status is sold"
  })
}

test "a 410 confirms a withdrawal" {
  with_north(1, () => {
    save_home("barn")
    _ = start_worker()
    set_peer("north", :status(410))
    save_home("barn", Sheet { status: "sold" })
    wait(3s)
    expect status_of("barn") == "north not live: its status is sold"
  })
}

test "a withdrawal that's turned down keeps its slot, shows why, and is tried again" {
  with_north(1, () => {
    for id in ["barn", "flat"] { save_home(id) }
    _ = start_worker()
    code = each(400, 404)
    set_peer("north", :status(code))
    save_home("barn", Sheet { status: "sold" })
    wait(1m)
    expect status_of("barn").ends_with("its status is sold; the last try failed (status {code})")
    expect status_of("flat") == "north not live: there's no slot for it"

    set_peer("north", :ok)
    wait(12s)
    expect Peers.showing("north") == "flat at 100"
  })
}

test "a sold home goes when the first pause ends, though four others keep getting a 503" {
  with_all_sold(["a", "b", "c", "d", "flat"], () => {
    Peers.fail_withdrawals(["a", "b", "c", "d"], pause(503, 1))
    _ = start_command("run agency")
    wait(1s)
    expect Peers.failed_withdrawals.size == 4 and Peers.showing("north").contains("flat")
    wait(9s)  // Four failures in a row make a pause of eight seconds.
    expect Peers.take_events("north").contains("flat withdrawn")
  })
}

test "failing withdrawals take turns, however they fail and however short each run is" {
  set_time_limit(120s)
  response = each(
    pause(503, 1),
    pause(429, 30),
    FakeResponse { status: 401 },
    FakeResponse { status: 403 },
    FakeResponse { status: 500 },
    FakeResponse { status: 0 },
    FakeResponse { status: 500, delay_ms: 60_000 },
  )
  failing = List.filled_by(each(4, 9), number => "{number}")
  with_all_sold(failing + ["flat"], () => {
    Peers.fail_withdrawals(failing, response)
    if each(true, false) {
      _ = run_command("sync agency --within 3m")
    } else {
      for _ in 0..6 { _ = run_command("sync agency --within 500ms") }
    }

    failed = Peers.failed_withdrawals
    tries = failing.map(id => failed.count(title => title == id))
    expect Peers.take_events("north").contains("flat withdrawn")
    expect tries.all(count => count >= 2 and tries.all(other => other <= count + 1))
  })
}
