// These tests run the real main on a simulated machine.
import server/scenarios { CommandResult, run_command, write_file }
import ./office { Sheet, save_home, set_up_agency, status_of }

with scenarios

fn with_agency(portals: [(Str, Str)], scene: fn()) {
  scenarios.run(main, autostart: false, () => {
    set_up_agency(portals)
    scene()
  })
}

test "the status says what each home is waiting for on each portal" {
  with_agency([("north", `"slots": 1`), ("south", `"slots": 5, "needs_street": true`)], () => {
    save_home("barn", Sheet { is_hidden: true, price: 200 })
    save_home("flat")
    save_home("villa", Sheet { status: "sold" })
    expected = """
      north: 0 of 1 slots taken
      south: 0 of 5 slots taken

      barn   north  not live: 1 photo to upload
      barn   south  not live: the portal needs the street address
      flat   north  not live: there's no slot for it
      flat   south  not live: 1 photo to upload
      villa  north  not live: its status is sold
      villa  south  not live: its status is sold

      """
    expect run_command("status agency") == CommandResult { stdout: expected }
  })
}

test "the status explains a mistake in a listing" {
  with_agency([("north", `"slots": 1`)], () => {
    save_home("a", Sheet { price: 0 })
    save_home("b", Sheet { photos: ["lost.jpg"] })
    save_home("c", Sheet { is_hidden: true, description: "On Mill Lane" })
    expect status_of("a")
      == `north not live: its listing can't be read ("price": must be at least 1)`
    expect status_of("b").ends_with(`lost.jpg": no such file or folder)`)
    expect status_of("c").ends_with("gives away its hidden address")
    expect run_command("status agency d").exit_code == 1
  })
}

test "a mistake in portals.json is refused" {
  portals = each<List<(Str, Str)>>(
    [("north", `"slots": -1`)],
    [("north", `"slots": 1, "min_fotos": 2`)],
    [("north", `"slots": 1, "min_photos": 3, "max_photos": 2`)],
    [("North", `"slots": 1`)],
    [("north", `"slots": 1`), ("north", `"slots": 2`)],
  )
  with_agency(portals, () => { expect run_command("status agency").exit_code == 2 })
}

test "a damaged state file isn't taken for an empty one" {
  with_agency([("north", `"slots": 1`)], () => {
    write_file("agency/state/north.json", "\{")
    result = run_command("status agency")
    expect result.exit_code == 3 and result.stderr.contains("damaged")
  })
}
