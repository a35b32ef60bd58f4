// portals.json and the portals' tokens.
import server/scenarios { Peers, read_file, run_command, write_file }
import ./helpers/commands { sync }
import ./helpers/office { PortalEntry, north, save_home, save_portals, south }
import ./helpers/portals { Portals }
import ./helpers/setups {
  bare_barn, bare_mill, save_barn_and_mill_as_live, with_agency, with_north,
}

with scenarios, Peers = Portals {}

fn expect_portals_refused(complaint: Str) {
  result = run_command(each("status agency", "queue agency north", "sync agency"))
  expect result.exit_code == 2 and result.stdout == "" and result.stderr.contains(complaint)
}

test "a mistake in portals.json is refused" {
  (portals, complaint) = each<(List<PortalEntry>, Str)>(
    ([PortalEntry { ..north, slots: -1 }], "slots"),
    ([PortalEntry { ..north, min_photos: 3, max_photos: 2 }], "max_photos is below"),
    ([PortalEntry { ..north, grace_seconds: -1 }], "grace_seconds"),
    ([PortalEntry { ..north, min_stay_seconds: -1 }], "min_stay_seconds"),
    ([PortalEntry { name: "North" }], "lower-case"),
    ([north, PortalEntry { ..north, slots: 2 }], "the same name"),
  )
  with_agency(portals, () => expect_portals_refused(complaint))
}

test "a field in portals.json that's unknown, or of the wrong type, is refused" {
  (field, value) =
    each(("min_fotos", "2"), ("grace_seconds", `"15m"`), ("min_stay_seconds", `"7d"`))
  with_agency([north], () => {
    good = read_file("agency/portals.json") else panic("the agency has portals")
    write_file("agency/portals.json", good.replace(`"slots"`, "\"{field}\": {value}, \"slots\""))
    expect_portals_refused(field)
  })
}

test "a portal's token goes to that portal alone" {
  for name in ["north", "south"] { Peers.open(name, 1) }
  Peers.require_token("north", "placeholder-token")
  with_agency([north, south], () => {
    write_file("agency/tokens/north", "placeholder-token\n")
    save_home("barn")
    sync()
    expect Peers.showing("north") == "barn at 100" and Peers.showing("south") == "barn at 100"
  })
}

test "a portal can't be dropped until it's been emptied" {
  with_north(1, () => {
    save_home("barn")
    sync()
    save_portals([])
    expect run_command("sync agency").stderr.contains(`"north" still holds homes`)

    save_portals([PortalEntry { ..north, slots: 0 }])
    sync()
    expect Peers.showing("north") == ""
    save_portals([])
    sync()
  })
}

test "sync exits with 3 if a portal that holds homes has been replaced by another" {
  with_agency([PortalEntry { ..south, slots: 2, min_photos: 0 }], () => {
    save_barn_and_mill_as_live()
    save_home("barn", bare_barn)
    save_home("mill", bare_mill)
    result = run_command("sync agency")
    expect result.exit_code == 3 and result.stdout == "" and result.stderr.contains("north")
  })
}
