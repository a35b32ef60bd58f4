// The agencies that scenes start from. Each runs the real main on a simulated machine.
import server/scenarios { Peers, write_file }
import /src/main
import ./commands { sync }
import ./office { PortalEntry, Sheet, north, save_home, set_up_agency }
import ./portals { Portals }

with scenarios, Peers = Portals {}

pub fn with_agency(portals: [PortalEntry], scene: fn()) {
  scenarios.run(main.main, autostart: false, () => {
    set_up_agency(portals)
    scene()
  })
}

// Runs the scene with one portal, north.
pub fn with_north(slots: Int, scene: fn()) {
  Peers.open("north", slots)
  with_agency([PortalEntry { ..north, slots }], scene)
}

// Runs the scene with barn live in north's only slot, and flat waiting for it.
pub fn with_barn_live(scene: fn()) {
  with_north(1, () => {
    save_home("barn", Sheet { priority: 1 })
    save_home("flat", Sheet { street: "1 High Street" })
    sync()
    expect Peers.take_events("north") == "photo front, barn at 100"
    scene()
  })
}

// Runs the scene on a record in the first layout, in which barn is live and shows its street.
pub fn with_old_record(grace_seconds: Int?, scene: fn()) {
  with_agency([PortalEntry { ..north, min_photos: 0, grace_seconds }], () => {
    write_file(
      "agency/state/north.json",
      `{"ledger":{"slots":{"barn":{"shown":{"version":"088278fc4d4952ddf2ae9e7d","price":250000},`
        + `"open_calls":0}},"photos":{},"refusals":{}},"troubles":{}}`,
    )
    save_home("barn", old_barn)
    save_home("flat", Sheet { price: 120_000, street: "1 High Street", photos: [] })
    scene()
  })
}

pub const usual_grace: Int? = none
pub const old_barn = Sheet { title: "Barn", price: 250_000, photos: [] }

pub const hidden_barn = Sheet { priority: 1, is_hidden: true }

pub const agreed = Sheet { status: "under_offer" }
pub const promoted = Sheet { priority: 1, photos: ["garden.jpg"] }

// Runs the scene just after barn, which is under offer, and mill have taken north's two slots.
pub fn with_stay_of(seconds: Int, scene: fn()) {
  Peers.open("north", 2)
  with_agency([PortalEntry { ..north, slots: 2, min_stay_seconds: seconds }], () => {
    save_home("barn", agreed)
    save_home("mill")
    sync()
    _ = Peers.take_events("north")
    scene()
  })
}

// Two values for `min_stay_seconds`.
pub const a_week: Int? = 604_800
pub const no_swaps: Int? = none

// These homes have no photos, so their adverts' versions can be written out in a record.
pub const bare = Sheet { street: "1 High Street", photos: [] }
pub const bare_barn = Sheet { ..bare, title: "Barn", price: 250_000, status: "under_offer" }
pub const bare_mill = Sheet { ..bare, title: "Mill", price: 180_000 }
pub const bare_flat = Sheet { ..bare, price: 120_000, priority: 1 }
pub const bare_loft = Sheet { ..bare, price: 900_000 }

// Saves a record from before stays were kept, in which north shows `bare_barn` and `bare_mill`.
pub fn save_barn_and_mill_as_live() {
  rest = `"open_calls":0,"was_hidden":false,"may_show_street":true}`
  write_file(
    "agency/state/north.json",
    `{"ledger":{"stet_version":2,"slots":{`
      + `"mill":{"shown":{"version":"9a31e763c5fe941b0685eabf","price":180000},`
      + rest
      + `,"barn":{"shown":{"version":"b7d522cc0025cc0c1c358390","price":250000},`
      + rest
      + `},"photos":{},"refusals":{}},"troubles":{}}`,
  )
}

// Runs the scene on a record from before stays were kept. Barn and mill are live, and flat and loft
// are waiting.
pub fn with_no_stays_kept(min_stay_seconds: Int?, scene: fn()) {
  with_agency([PortalEntry { ..north, slots: 2, min_photos: 0, min_stay_seconds }], () => {
    save_barn_and_mill_as_live()
    save_home("barn", bare_barn)
    save_home("mill", bare_mill)
    save_home("flat", bare_flat)
    save_home("loft", bare_loft)
    scene()
  })
}

pub const video = "https://video.example/watch?v=Qx7-aB3&t=5"
