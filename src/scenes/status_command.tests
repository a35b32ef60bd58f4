// What `status` prints.
import server/scenarios { CommandResult, Peers, run_command, set_peer, wait, write_file }
import ./helpers/commands { start_worker, status_of }
import ./helpers/office { PortalEntry, Sheet, north, save_home, save_portals, south }
import ./helpers/portals { Portals }
import ./helpers/setups {
  a_week, bare, bare_barn, bare_flat, bare_loft, bare_mill, hidden_barn, old_barn,
  save_barn_and_mill_as_live, usual_grace, with_agency, with_barn_live, with_no_stays_kept,
  with_north, with_old_record,
}

with scenarios, Peers = Portals {}

test "the status says what each home is waiting for on each portal" {
  with_agency([north, PortalEntry { ..south, slots: 5, needs_street: true }], () => {
    save_home("barn", Sheet { is_hidden: true, price: 200 })
    save_home("flat")
    save_home("villa", Sheet { status: "sold" })
    expected = """
      north: 0 of 1 slots taken
      south: 0 of 5 slots taken

      barn   north  not live: 1 photo to upload
      barn   south  not live: the portal needs the street address
      flat   north  not live: there's no slot for it
      flat   south  not live: 1 photo to upload
      villa  north  not live: its status is sold
      villa  south  not live: its status is sold

      """
    expect run_command("status agency") == CommandResult { stdout: expected }
  })
}

test "the status explains a mistake in a listing" {
  with_agency([north], () => {
    save_home("a", Sheet { price: 0 })
    save_home("b", Sheet { photos: ["lost.jpg"] })
    save_home("c", Sheet { is_hidden: true, description: "On Mill Lane" })
    expect status_of("a")
      == `north not live: its listing can't be read ("price": must be at least 1)`
    expect status_of("b").ends_with(`lost.jpg": no such file or folder)`)
    expect status_of("c").ends_with("gives away its hidden address")
    expect run_command("status agency d").exit_code == 1
  })
}

test "the status names the requirement that a home misses" {
  (portal, sheet, expected) = each<(PortalEntry, Sheet, Str)>(
    (
      PortalEntry { ..north, takes_under_offer: false },
      Sheet { status: "under_offer" },
      "takes no homes that are under offer",
    ),
    (
      PortalEntry { ..north, min_price: 1000 },
      Sheet { price: 999 },
      "needs a price of at least 1,000",
    ),
    (
      PortalEntry { ..north, max_description: 3 },
      Sheet { description: "Cosy" },
      "allows at most 3 characters of description",
    ),
  )
  with_agency([portal], () => {
    save_home("barn", sheet)
    expect status_of("barn") == "north not live: the portal {expected}"
  })
}

test "the status takes a home that just meets a portal's terms, and none that just misses one" {
  strict = PortalEntry {
    ..north,
    slots: 5,
    min_photos: 0,
    min_price: 100_000,
    max_description: 4,
    needs_street: true,
    takes_under_offer: false,
  }

  with_agency([strict], () => {
    fitting = Sheet { ..bare, price: 100_000 }
    save_home("a", Sheet { ..fitting, description: "Café" })
    save_home("b", Sheet { ..fitting, price: 99_999 })
    save_home("c", Sheet { ..fitting, description: "Cafés" })
    save_home("d", Sheet { ..fitting, is_hidden: true })
    save_home("e", Sheet { ..fitting, status: "under_offer" })
    expected = """
      north: 0 of 5 slots taken

      a  north  not live: to be published at 100,000
      b  north  not live: the portal needs a price of at least 100,000
      c  north  not live: the portal allows at most 4 characters of description
      d  north  not live: the portal needs the street address
      e  north  not live: the portal takes no homes that are under offer

      """
    expect run_command("status agency") == CommandResult { stdout: expected }
  })
}

test "the status says which home goes when the slots have been lowered" {
  portals = [
    PortalEntry { ..north, slots: 1, min_photos: 0 },
    PortalEntry { ..south, slots: 3, min_photos: 2 },
  ]
  with_agency(portals, () => {
    save_barn_and_mill_as_live()
    save_home("barn", bare_barn)
    save_home("mill", bare_mill)
    expected = """
      north: 2 of 1 slots taken
      south: 0 of 3 slots taken

      barn  north  live at 250,000: to be withdrawn, because there's no slot for it
      barn  south  not live: the portal needs at least 2 usable photos
      mill  north  live at 180,000
      mill  south  not live: the portal needs at least 2 usable photos

      """
    expect run_command("status agency") == CommandResult { stdout: expected }
  })
}

test "the status counts the slots of an unconfirmed advert, and of a home whose file is gone" {
  with_agency([PortalEntry { ..north, slots: 2, min_photos: 0 }], () => {
    write_file(
      "agency/state/north.json",
      `{"ledger":{"stet_version":2,"slots":{`
        + `"mill":{"shown":{"version":"9a31e763c5fe941b0685eabf","price":180000},`
        + `"open_calls":1,"was_hidden":false,"may_show_street":true},`
        + `"barn":{"shown":{"version":"b7d522cc0025cc0c1c358390","price":250000},`
        + `"open_calls":0,"was_hidden":false,"may_show_street":true}},`
        + `"photos":{},"refusals":{}},"troubles":{"mill":"status 500"}}`,
    )
    save_home("mill", bare_mill)
    save_home("flat", Sheet { ..bare_flat, priority: 0 })
    expected = """
      north: 2 of 2 slots taken

      barn  north  live at 250,000: to be withdrawn, because its file is gone
      flat  north  not live: there's no slot for it
      mill  north  unconfirmed: to be published at 180,000; the last try failed (status 500)

      """
    expect run_command("status agency") == CommandResult { stdout: expected }
  })
}

test "the status gives a refusal only until the advert changes" {
  with_agency([PortalEntry { ..north, slots: 2, min_photos: 0 }], () => {
    write_file(
      "agency/state/north.json",
      `{"ledger":{"stet_version":2,"slots":{},"photos":{},"refusals":{`
        + `"mill":{"version":"9a31e763c5fe941b0685eabf","reason":"outside your area"},`
        + `"barn":{"version":"b7d522cc0025cc0c1c358390","reason":"outside your area"}}},`
        + `"troubles":{},"outage":"status 429"}`,
    )
    save_home("barn", bare_barn)
    save_home("mill", Sheet { ..bare_mill, price: 175_000 })
    expected = """
      north: 0 of 2 slots taken

      barn  north  not live: the portal refused it (outside your area)
      mill  north  not live: to be published at 175,000; the portal is unavailable (status 429)

      """
    expect run_command("status agency") == CommandResult { stdout: expected }
  })
}

test "the status says whether a mistake leaves a home as it is" {
  odd_status = `"status": must be draft, for_sale, under_offer, sold or withdrawn`
  (grace_seconds, sheet, fate, why) = each<(Int?, Sheet, Str, Str)>(
    (usual_grace, Sheet { ..old_barn, status: "Sold" }, "left as it is", odd_status),
    (0, Sheet { ..old_barn, status: "Sold" }, "to be withdrawn", odd_status),
    (0, Sheet { ..old_barn, price: 0 }, "left as it is", `"price": must be at least 1`),
  )
  with_old_record(grace_seconds, () => {
    save_home("barn", sheet)
    expected = """
      north: 1 of 1 slots taken

      barn  north  live at 250,000: {fate}, because its listing can't be read ({why})
      flat  north  not live: there's no slot for it

      """
    expect run_command("status agency") == CommandResult { stdout: expected }
  })
}

test "a change that got no clear answer isn't reported as live" {
  with_north(1, () => {
    save_home("barn")
    _ = start_worker()
    set_peer("north", :status(500))
    save_home("barn", Sheet { price: 90 })
    wait(6s)
    expect status_of("barn")
      == "north unconfirmed: to be published at 90; the last try failed (status 500)"
  })
}

test "agents see that a portal is down, which doesn't hold up the others" {
  for name in ["north", "south"] { Peers.open(name, 1) }
  with_agency([north, south], () => {
    save_home("barn")
    _ = start_worker()
    set_peer("north", :down)
    wait(10s)
    save_home("barn", Sheet { status: "sold" })
    wait(3s)
    expect Peers.showing("south") == ""
    expect status_of("barn").starts_with(
      "north live at 100: to be withdrawn, because its status is sold; the portal is unavailable"
    )

    set_peer("north", :ok)
    wait(12s)
    expect status_of("barn")
      == "north not live: its status is sold; south not live: its status is sold"
  })
}

test "any other reason for a withdrawal is given before that the address is now hidden" {
  (portal, why) = each(
    (PortalEntry { ..north, slots: 0 }, "there's no slot for it"),
    (PortalEntry { ..north, needs_street: true }, "the portal needs the street address"),
  )
  with_barn_live(() => {
    save_portals([portal])
    save_home("barn", Sheet { ..hidden_barn, photos: ["garden.jpg"] })
    expect status_of("barn") == "north live at 100: to be withdrawn, because {why}"
  })
}

test "the status shows a pair that's ready" {
  with_no_stays_kept(a_week, () => {
    expected = """
      north: 2 of 2 slots taken

      barn  north  live at 250,000: to be withdrawn, because flat takes its slot
      flat  north  not live: to replace barn
      loft  north  not live: there's no slot for it
      mill  north  live at 180,000

      """
    expect run_command("status agency") == CommandResult { stdout: expected }
  })
}

test "the status shows a pair that waits for its photos, and one that waits behind it" {
  with_no_stays_kept(a_week, () => {
    write_file("agency/photos/flat/front.png", "not yet tried")
    save_home("flat", Sheet { ..bare_flat, priority: 2, photos: ["flat/front.png"] })
    save_home("loft", Sheet { ..bare_loft, priority: 1 })
    expected = """
      north: 2 of 2 slots taken

      barn  north  live at 250,000: to make way for flat
      flat  north  not live: 1 photo to upload
      loft  north  not live: to replace mill
      mill  north  live at 180,000: to make way for loft

      """
    expect run_command("status agency") == CommandResult { stdout: expected }
  })
}

test "there's no status for an unknown home" {
  with_agency([PortalEntry { ..north, min_photos: 0 }], () => {
    save_home("mill", bare_mill)
    expect run_command("status agency loft")
      == CommandResult { exit_code: 1, stderr: "publisher: there's no such home\n" }
  })
}
