// What `queue` prints.
import server/scenarios { CommandResult, Peers, read_file, run_command, wait }
import ./helpers/commands { expect_queue, start_worker }
import ./helpers/office { PortalEntry, Sheet, north, save_home, save_portals, south, spoil }
import ./helpers/portals { Portals }
import ./helpers/setups {
  a_week, bare, bare_flat, no_swaps, with_agency, with_no_stays_kept, with_stay_of,
}

with scenarios, Peers = Portals {}

test "the queue says who takes a free slot, who replaces whom and who waits" {
  (min_stay_seconds, change, expected) = each(
    (no_swaps, "", "1. flat: waits\n2. loft: waits\n"),
    (no_swaps, "sale", "1. flat: takes a free slot\n2. loft: waits\n"),
    (a_week, "", "1. flat: replaces barn\n2. loft: waits\n"),
    (a_week, "sale", "1. flat: takes a free slot\n2. loft: replaces barn\n"),
    (a_week, "mistake", "1. flat: replaces mill\n2. loft: waits\n"),
  )
  with_no_stays_kept(min_stay_seconds, () => {
    if change == "sale" { save_home("mill", Sheet { status: "sold" }) }
    if change == "mistake" { spoil("barn", :bad_price) }
    record = read_file("agency/state/north.json")
    expect_queue(expected)
    expect read_file("agency/state/north.json") == record
  })
}

test "the queue ranks homes by priority, then status, then price, then name" {
  with_agency([PortalEntry { ..north, slots: 2, min_photos: 0 }], () => {
    for id in ["a", "a-2", "B"] { save_home(id, Sheet { ..bare, price: 200_000 }) }
    save_home("dear", Sheet { ..bare, price: 200_001 })
    save_home("agreed", Sheet { ..bare, status: "under_offer", price: 900_000 })
    save_home("promoted", Sheet { ..bare, status: "under_offer", price: 1, priority: 1 })
    save_home("lowest", Sheet { ..bare, price: 999_000, priority: -1 })
    expected = """
      1. promoted: takes a free slot
      2. dear: takes a free slot
      3. B: waits
      4. a: waits
      5. a-2: waits
      6. agreed: waits
      7. lowest: waits

      """
    expect_queue(expected)
  })
}

test "the queue holds no slot for a home that has a mistake" {
  with_no_stays_kept(20, () => {
    save_portals([PortalEntry { ..north, slots: 3, min_photos: 0, min_stay_seconds: 20 }])
    save_home("flat", Sheet { ..bare_flat, tour: "www.video.example/1" })
    expect_queue("1. loft: takes a free slot\n")
  })
}

test "the queue works beside a running worker, and says who's waiting for a stay to end" {
  with_stay_of(100, () => {
    _ = start_worker()
    expect_queue("")
    for id in ["flat", "loft", "shed"] { save_home(id) }
    expect_queue("1. flat: waits for a stay to end\n2. loft: waits\n3. shed: waits\n")
    wait(100s)
    expect_queue("1. loft: waits\n2. shed: waits\n3. barn: waits\n")
  })
}

test "there's no queue for an unknown portal" {
  with_no_stays_kept(a_week, () => {
    expect run_command("queue agency {each("south", "../North")}")
      == CommandResult { exit_code: 1, stderr: "publisher: there's no such portal\n" }
  })
}
