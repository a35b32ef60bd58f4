// Links to video tours.
import server/scenarios { CommandResult, Peers, run_command, wait }
import ./helpers/commands { expect_queue, start_worker, status_of, sync }
import ./helpers/office { PortalEntry, Sheet, north, save_home, south }
import ./helpers/portals { Portals }
import ./helpers/setups {
  bare_barn, bare_flat, no_swaps, promoted, video, with_agency, with_no_stays_kept, with_north,
  with_stay_of,
}

with scenarios, Peers = Portals {}

test "adding, changing or removing a link sends the advert to every portal, with no uploads" {
  for name in ["north", "south"] { Peers.open(name, 1) }
  with_agency([north, PortalEntry { ..south, max_description: 10 }], () => {
    is_hidden = each(false, true)
    save_home("barn", Sheet { is_hidden })
    _ = start_worker()
    for name in ["north", "south"] { _ = Peers.take_events(name) }

    tours: List<Text?> = [video, `https://Vidéo.example/a/../%7e"\<b>#`, none]
    for tour in tours {
      save_home("barn", Sheet { is_hidden, tour })
      wait(5s)
      for name in ["north", "south"] {
        expect Peers.take_events(name) == "barn at 100"
        expect Peers.sites[name].adverts.values().map(body => body.details.tour) == [tour]
      }
    }
  })
}

test "a link doesn't count toward the description's limit" {
  with_agency([PortalEntry { ..north, slots: 2, min_photos: 0, max_description: 10 }], () => {
    save_home("flat", Sheet { ..bare_flat, tour: video })
    expect status_of("flat") == "north not live: to be published at 120,000"
  })
}

test "a link plays no part in a home's rank" {
  with_no_stays_kept(0, () => {
    save_home("flat", Sheet { ..bare_flat, priority: 0, tour: video })
    expect_queue("1. loft: replaces barn\n2. flat: waits\n")
  })
}

test "a new link makes a refused home a newcomer again" {
  with_stay_of(0, () => {
    for tour in [video, "https://video.example/v/81"] {
      save_home("flat", Sheet { ..promoted, description: "A bargain", tour })
      for _ in 0..2 { sync() }
      expect Peers.take_events("north").count("barn withdrawn") == 1
    }
  })
}

test "an old link doesn't stay up when the portal refuses the advert without it" {
  with_north(1, () => {
    save_home("barn", Sheet { tour: video })
    sync()
    Peers.advert_status = 422
    save_home("barn")
    sync()
    expect Peers.showing("north") == ""
  })
}

test "sync names a tour that isn't a link, and leaves its home as it is" {
  tour: Text = each("http://video.example/v/81", "https://video.example/v/81 ", "https://", "")
  (id, sheet) = each(("barn", bare_barn), ("flat", bare_flat))
  with_no_stays_kept(no_swaps, () => {
    save_home(id, Sheet { ..sheet, tour })
    why = `its listing can't be read ("tour": must be an https:// link with no spaces, line breaks `
      + "or control characters)"
    expect run_command("sync agency")
      == CommandResult { exit_code: 1, stderr: "publisher: {id}: {why}\n" }

    expect status_of("barn").contains("left as it is") == (id == "barn")
  })
}

test "a sale counts even if its tour isn't a link" {
  with_no_stays_kept(no_swaps, () => {
    save_home("barn", Sheet { ..bare_barn, status: "sold", tour: "to follow" })
    expect status_of("barn") == "north live at 250,000: to be withdrawn, because its status is sold"
  })
}
