// A live home whose listing has a mistake, even one that's saved during a call.
import server/scenarios {
  FakeResponse, HostProcess, Peers, set_peer, start_command, wait, write_file,
}
import ./helpers/commands { kill_worker, start_worker, status_of }
import ./helpers/office {
  PortalEntry, Sheet, Slip, north, save_half_a_photo, save_home, save_portals, spoil,
}
import ./helpers/portals { Portals }
import ./helpers/setups { hidden_barn, with_barn_live, with_north }

with scenarios, Peers = Portals {}

// Runs the scene just as barn's cut in price, to 90, reaches a portal that takes 5 seconds over it.
fn with_cut_under_way(portal: PortalEntry, scene: fn(HostProcess)) {
  with_barn_live(() => {
    save_portals([portal])
    set_peer("north", :slow(5s))
    save_home("barn", Sheet { priority: 1, price: 90 })
    process = start_command("run agency")
    wait(100ms)
    set_peer("north", :ok, optional: true)
    scene(process)
  })
}

test "a typing mistake leaves a live home as it is" {
  with_north(1, () => {
    save_home("barn")
    _ = start_worker()
    write_file("agency/listings/barn.json", `{"status": "for_sale", `)
    wait(1m)
    expect Peers.showing("north") == "barn at 100"
    expect status_of("barn")
      .starts_with("north live at 100: left as it is, because its listing can't")
  })
}

test "a mistake that's saved during a call doesn't cost a live home its slot" {
  with_cut_under_way(north, _ => {
    spoil("barn", each(Slip.bad_tour, Slip.missing_photo))
    wait(2m)
    expect Peers.take_events("north") == "barn at 90"
  })
}

test "whatever mistake is saved during a call, the portal's answer decides the home's fate" {
  set_time_limit(120s)
  (answer, price) = each<(Int?, Int?)>((none, 90), (403, 100), (429, 100), (422, none), (500, none))
  with_cut_under_way(PortalEntry { ..north, late_seconds: 5 }, _ => {
    Peers.advert_status = answer
    if each(true, false) {
      spoil("barn", each(Slip.all))
    } else {
      save_half_a_photo("garden.jpg")
      save_home("barn", Sheet { priority: 1, price: 90, photos: ["garden.jpg"] })
    }

    wait(4.5s)
    expect Peers.showing("north") == "barn at 100"

    // Only barn's advert is to get that answer, so flat's is held up until it has.
    set_peer("north", :slow(1s), optional: true)
    wait(1s)
    Peers.advert_status = none
    wait(15s)
    if price is some(kept) {
      expect Peers.showing("north") == "barn at {kept}"
      expect status_of("barn").starts_with("north live at {kept}: left as it is")
    } else {
      expect Peers.showing("north") == "flat at 100"
    }
  })
}

test "a first advert is waited for too, even if the home is left with only a half-copied photo" {
  with_north(1, () => {
    save_half_a_photo("garden.jpg")
    save_home("barn", Sheet { photos: ["front.jpg", "garden.jpg"] })
    set_peer("north", :slow(4.5s))
    _ = start_worker()
    save_home("barn", Sheet { photos: [each("garden.jpg", "lost.jpg")] })
    wait(20s)
    expect Peers.take_events("north") == "photo front, barn at 100"
  })
}

test "neither a sale, a hidden address nor the end of a grace waits for that call" {
  sheet = each(Sheet { status: "sold" }, hidden_barn, Sheet { status: "Sold" })
  with_cut_under_way(PortalEntry { ..north, grace_seconds: 0 }, _ => {
    save_home("barn", Sheet { ..sheet, tour: "www.video.example/1" })
    wait(3.5s)
    expect Peers.take_events("north") == "barn withdrawn"
  })
}

test "a restart doesn't save a home with a mistake, if its call was cut short or refused" {
  with_cut_under_way(north, process => {
    Peers.advert_status = 422
    Peers.fail_withdrawals(["barn"], FakeResponse { status: 403 })
    spoil("barn", :bad_tour)
    wait(each(4s, 6.5s))
    kill_worker(process)
    Peers.accept_withdrawals()
    _ = start_worker()
    expect Peers.take_events("north").starts_with("barn withdrawn")
  })
}

test "a refused change that was taken back doesn't count against a later mistake" {
  with_cut_under_way(north, _ => {
    Peers.advert_status = 422
    save_home("barn", Sheet { priority: 1, price: each(100, 80) })
    wait(4s)
    set_peer("north", :status(403), optional: true)
    wait(5s)
    spoil("barn", :bad_tour)
    wait(10s)
    expect status_of("barn").starts_with("north live at 100: left as it is")
  })
}
