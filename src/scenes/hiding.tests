// Taking down a street that's now hidden.
import server/scenarios { PeerResponse, Peers, run_command, set_peer, start_command, wait }
import ./helpers/commands { kill_worker, start_worker, status_of, sync }
import ./helpers/office { PortalEntry, Sheet, Slip, north, save_home, save_portals, spoil }
import ./helpers/portals { Body, Portals, Words }
import ./helpers/setups { hidden_barn, with_barn_live, with_north }

with scenarios, Peers = Portals {}

// How a portal takes an advert. It gives a 500 both for one that's lost and for one that lands.
type Reception = confirmed | turned_down | lost | landed
data Sending { is_hidden: Bool, reception: Reception }
type Sendings = List<Sending> where it.size <= 4

test "an address that's hidden just before its advert is due isn't sent" {
  with_north(1, () => {
    Peers.upload_ms = 5_500
    save_home("barn")
    _ = start_worker()

    // The upload ends before the next scan.
    wait(250ms)
    save_home("barn", Sheet { is_hidden: true })
    Peers.is_street_secret = true
    wait(10s)
    expect Peers.showing("north") == "barn at 100"
  })
}

test "hiding a live home's address takes it out of the advert, and changes nothing else" {
  with_north(1, () => {
    sheet = Sheet { postcode: "CB7 4AA", photos: ["kitchen.jpg", "front.jpg", "garden.jpg"] }
    save_home("barn", sheet)
    _ = start_worker()
    [first] = Peers.sites["north"].adverts.values() else panic("the barn is live")
    expect first.details.street == "12 Mill Lane" and first.details.postcode == "CB7 4AA"
    expect Peers.pictures_shown("north") == "kitchen front garden"

    save_home("barn", Sheet { ..sheet, is_hidden: true })
    Peers.is_street_secret = true
    wait(5s)
    expected = Body { ..first, details: Words { ..first.details, street: none, postcode: none } }
    expect Peers.sites["north"].adverts.values() == [expected]
  })
}

test "hiding an address doesn't wait for a price or a photo" {
  sheet = each(
    Sheet { ..hidden_barn, price: 0 },
    Sheet { ..hidden_barn, photos: ["lost.jpg"] },
    Sheet { ..hidden_barn, photos: ["garden.jpg"] },
  )
  with_barn_live(() => {
    _ = start_worker()
    Peers.takes_uploads = false
    save_home("barn", sheet)
    wait(1.5s)
    expect Peers.take_events("north") == ""
    wait(2s)
    expect Peers.take_events("north") == "barn withdrawn"
  })
}

test "a held-up home is withdrawn just if a portal may be showing its hidden street" (
  sendings: Sendings,
  slip: Slip,
) {
  set_time_limit(120s)
  with_barn_live(() => {
    save_portals([PortalEntry { ..north, late_seconds: 0 }])
    var may_show_street = true, is_confirmed = true, needs_upload = false
    for turn, Sending { is_hidden, reception } in sendings {
      response: PeerResponse = match reception {
        :confirmed => :ok
        :turned_down => :status(403)
        :lost => :status(500)
        :landed => :late(1ms)
      }

      set_peer("north", response)
      save_home("barn", Sheet { priority: 1, price: 200 + turn, is_hidden })
      _ = run_command("sync agency --within 500ms")

      // A failed try at hiding is followed by a withdrawal, which fares the same. The photo then
      // has to go up again, and no public advert is sent until it has.
      if needs_upload and not is_hidden and reception is not :confirmed { continue }
      needs_upload = is_hidden and may_show_street and reception is not :confirmed
      if reception is :confirmed { may_show_street = false }
      if reception is not :turned_down {
        if not is_hidden { may_show_street = true }
        is_confirmed = reception is :confirmed
      }
    }

    // The new advert is held up by a slip, or else by a photo that can't be uploaded.
    set_peer("north", :ok, optional: true)
    Peers.takes_uploads = false
    save_home("barn", Sheet { ..hidden_barn, photos: ["garden.jpg"] })
    if slip.keeps_is_hidden { spoil("barn", slip) }

    goes_anyway = slip.keeps_is_hidden and not is_confirmed
    expect status_of("barn").contains("to be withdrawn, because its address is now hidden")
      == (may_show_street and not goes_anyway)
    _ = run_command("sync agency --within 500ms")
    expect not Peers.shows_street("north")
    expect (Peers.showing("north") == "") == (may_show_street or goes_anyway)
  })
}

test "no later slip or restart calls off the hiding of an address" {
  slip = each(Slip.all)
  with_barn_live(() => {
    process = start_worker()
    save_home("barn", hidden_barn)
    wait(1s)
    spoil("barn", slip)
    expect Peers.shows_street("north")
    if each(true, false) {
      kill_worker(process)
      _ = start_command("run agency")
    }

    wait(3.5s)
    expect Peers.showing("north") == "flat at 100"
  })
}

test "a home that's withdrawn to hide its street competes for the slot like any other" {
  (priority, next) = each((1, "photo garden, barn at 100"), (-1, "photo front, flat at 100"))
  with_barn_live(() => {
    save_home("barn", Sheet { ..hidden_barn, priority, photos: ["garden.jpg"] })
    sync()
    expect Peers.take_events("north") == "barn withdrawn, {next}"
    expect not Peers.shows_street("north")
  })
}

test "hiding an address doesn't wait for a failing photo that the same save drops" {
  with_barn_live(() => {
    Peers.takes_uploads = false
    save_home("barn", Sheet { priority: 1, photos: ["front.jpg", "garden.jpg"] })
    _ = start_worker()
    wait(70s)
    save_home("barn", hidden_barn)
    wait(3.5s)
    expect Peers.take_events("north") == "barn at 100" and not Peers.shows_street("north")
  })
}

test "no home's uploads hold up the advert that takes a street down" {
  id = each("barn", "flat")
  photos: List<Text> = ["front.jpg", "garden.jpg", "kitchen.jpg", "blurred.jpg"]
  with_north(2, () => {
    save_home("barn")
    _ = start_worker()
    if each(true, false) { Peers.upload_ms = 100_000 } else { Peers.takes_uploads = false }
    save_home(id, Sheet { photos: photos[..each(2, 4)] })
    wait(40s)
    _ = Peers.take_events("north")

    save_home("barn", hidden_barn)
    wait(3.5s)
    expect Peers.take_events("north") == "barn at 100" and not Peers.shows_street("north")
  })
}

test "a home is withdrawn if the advert that takes its street down fails" {
  with_barn_live(() => {
    save_portals([PortalEntry { ..north, late_seconds: each(0, 60) }])
    _ = start_worker()
    Peers.advert_status = each(403, 500)
    save_home("barn", hidden_barn)
    wait(3.5s)
    expect Peers.showing("north") == ""

    Peers.advert_status = none
    wait(2m)
    expect Peers.showing("north") == "barn at 100" and not Peers.shows_street("north")
  })
}

test "that withdrawal stands through a restart, unless the address is made public again" {
  is_hidden = each(true, false)
  with_barn_live(() => {
    set_peer("north", :status(403))
    save_home("barn", hidden_barn)
    _ = run_command("sync agency --within 500ms")
    expect status_of("barn")
      == "north live at 100: to be withdrawn, because its address is now hidden; "
        + "the last try failed (status 403)"

    set_peer("north", :ok)
    save_home("barn", Sheet { priority: 1, price: 90, is_hidden })
    sync()
    expect Peers.take_events("north")
      == (if is_hidden { "barn withdrawn, " } else { "" }) + "photo front, barn at 90"
  })
}

test "a street waits neither for an unconfirmed call nor for an earlier advert's retry" {
  (code, expected) = each((500, "barn withdrawn"), (403, "barn at 100"))
  with_barn_live(() => {
    Peers.advert_status = code
    save_home("barn", Sheet { priority: 1, price: 90 })
    process = start_worker()
    wait(30s)
    Peers.advert_status = none
    save_home("barn", hidden_barn)
    expect status_of("barn").contains("to be withdrawn, because its address is now hidden")
      == (code == 500)
    if each(true, false) {
      kill_worker(process)
      _ = start_command("run agency")
    }

    wait(3.5s)
    expect Peers.take_events("north") == expected and not Peers.shows_street("north")
  })
}

test "a home isn't withdrawn for a doubt that's over when its address is hidden" {
  with_barn_live(() => {
    Peers.advert_status = 500
    save_home("barn", Sheet { priority: 1, price: 90 })
    _ = start_worker()
    Peers.advert_status = 403
    wait(70s)
    Peers.advert_status = none
    save_home("barn", hidden_barn)
    wait(3.5s)
    expect Peers.take_events("north") == "barn at 100" and not Peers.shows_street("north")
  })
}

test "a portal that's pausing or slow doesn't cost a home that hides its street the slot" {
  response = each<PeerResponse>(:down, :status(401), :status(429), :slow(10s))
  with_barn_live(() => {
    set_peer("north", response)
    save_home("barn", hidden_barn)
    _ = start_worker()
    set_peer("north", :ok, optional: true)
    wait(15s)
    expect Peers.take_events("north") == "barn at 100" and not Peers.shows_street("north")
  })
}
