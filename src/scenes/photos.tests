// Photos that are shared, half copied, or not pictures at all.
import server/scenarios { PeerResponse, Peers, run_command, set_peer, wait, write_file }
import ./helpers/commands { complaints, start_worker, status_of, sync }
import ./helpers/office {
  PortalEntry, Sheet, north, save_half_a_photo, save_home, save_photo, save_portals, south,
}
import ./helpers/portals { Portals }
import ./helpers/setups { hidden_barn, with_agency, with_barn_live, with_north }

with scenarios, Peers = Portals {}

test "a photo that homes and portals share has to be accepted for each of them" {
  for name in ["north", "south"] { Peers.open(name, 2) }
  with_agency([PortalEntry { ..north, slots: 2 }, PortalEntry { ..south, slots: 2 }], () => {
    set_peer("south", each(PeerResponse.status(202), PeerResponse.status(409), PeerResponse.drop))
    save_home("barn")
    _ = start_worker()
    expect status_of("barn").starts_with("north live at 100; south not live: 1 photo to upload")

    set_peer("south", :ok)
    wait(20s)
    save_home("flat")
    wait(5s)
    for name in ["north", "south"] {
      expect Peers.take_events(name) == "photo front, barn at 100, photo front, flat at 100"
    }
  })
}

test "a file that isn't a picture is never uploaded" {
  with_north(1, () => {
    write_file("agency/photos/deeds.jpg", "The deeds to 12 Mill Lane")
    save_home("barn", Sheet { photos: ["deeds.jpg", "front.jpg"] })
    sync()
    expect Peers.take_events("north") == "photo front, barn at 100"
    expect status_of("barn").ends_with("deeds.jpg was refused (it isn't a whole JPEG or PNG file)")
  })
}

test "a half-copied photo doesn't cost a live home its slot" {
  with_barn_live(() => {
    save_half_a_photo("front.jpg")
    result = run_command("sync agency")
    expect Peers.take_events("north") == ""

    why = "its listing can't be read (photo front.jpg isn't a whole JPEG or PNG file)"
    expect result.exit_code == 1 and complaints(result.stderr) == ["barn: {why}"]
    expect result.stderr.contains("upload of front.jpg refused: it isn't a whole JPEG or PNG file")
    expect status_of("barn").starts_with("north live at 100: left as it is, because {why}")

    save_photo("front.jpg", "repainted")
    sync()
    expect Peers.take_events("north") == "photo repainted, barn at 100"
  })
}

test "only a portal's refusals can leave a live home with too few photos to stay" {
  Peers.open("north", 1, min_photos: 2)
  with_agency([PortalEntry { ..north, min_photos: 2, grace_seconds: 0 }], () => {
    photos: List<Text> = ["front.jpg", "garden.jpg", "kitchen.jpg"]
    save_home("barn", Sheet { photos })
    sync()

    var refused = 0, halved = 0
    for name in photos {
      change = each("kept", "blurred", "halved")
      if change == "blurred" {
        save_photo(name, "blurred")
        refused += 1
      }

      if change == "halved" {
        save_half_a_photo(name)
        halved += 1
      }
    }

    save_home("barn", Sheet { photos, price: 90 })
    (showing, exit_code) = if refused > 1 {
      ("", 0)
    } else if refused + halved > 1 {
      ("barn at 100", 1)
    } else {
      ("barn at 90", 0)
    }

    for _ in 0..2 {
      result = run_command("sync agency")
      expect Peers.showing("north") == showing and result.exit_code == exit_code
    }
  })
}

test "a running worker carries on when a live home's photo has been copied" {
  with_barn_live(() => {
    _ = start_worker()
    save_half_a_photo("front.jpg")
    wait(30s)
    save_photo("front.jpg", "repainted")
    wait(15s)
    expect Peers.take_events("north") == "photo repainted, barn at 100"
  })
}

test "a half-copied photo keeps up neither a hidden street nor a home that misses other terms" {
  sheet = each(hidden_barn, Sheet { priority: 1, price: 99 })
  with_barn_live(() => {
    save_portals([PortalEntry { ..north, min_price: 100 }])
    save_home("flat", Sheet { photos: ["garden.jpg"] })
    save_half_a_photo("front.jpg")
    expect run_command("sync agency").exit_code == 1
    save_home("barn", sheet)
    sync()
    expect Peers.take_events("north") == "barn withdrawn, photo garden, flat at 100"
  })
}
