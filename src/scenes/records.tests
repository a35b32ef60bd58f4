// The record in state/: a damaged one, what it forgets, and those that older programs wrote.
import server/scenarios {
  CommandResult, HostProcess, Peers, read_file, remove_file, run_command, start_command, wait,
  write_file,
}
import ./helpers/commands { kill_worker, start_worker, status_of, sync }
import ./helpers/office { Sheet, north, save_home, spoil }
import ./helpers/portals { Portals }
import ./helpers/setups {
  bare_barn, hidden_barn, no_swaps, old_barn, usual_grace, video, with_agency, with_no_stays_kept,
  with_north, with_old_record,
}

with scenarios, Peers = Portals {}

test "a damaged state file isn't taken for an empty one" {
  with_agency([north], () => {
    write_file("agency/state/north.json", "\{")
    result = run_command(each("status agency", "queue agency north"))
    expect result.exit_code == 3 and result.stderr.contains("damaged")
  })
}

test "a home that has left the market leaves nothing in the record, whichever worker saw it go" {
  with_north(1, () => {
    save_home("barn", Sheet { description: "A bargain", photos: ["blurred.jpg", "front.jpg"] })
    sync()
    earlier: HostProcess? = if each(true, false) { start_worker() } else { none }
    match each("sold", "withdrawn", "draft", "removed") {
      "removed" => remove_file("agency/listings/barn.json")
      status => save_home("barn", Sheet { status })
    }

    process = earlier else start_command(each("run agency", "sync agency"))
    wait(6s)
    kill_worker(process)
    expect read_file("agency/state/north.json") is some(record) and not record.contains("barn")
  })
}

test "the status says how an older record's street will be taken down" {
  hidden = Sheet { ..old_barn, is_hidden: true }
  (sheet, fate) = each<(Sheet, Str)>(
    (Sheet { ..hidden, price: 0 }, "to be withdrawn, because its address is now hidden"),
    (
      Sheet { ..hidden, photos: ["barn/front.jpg"] },
      "to be withdrawn, because its address is now hidden",
    ),
    (Sheet { ..hidden, price: 240_000 }, "to be published at 240,000"),
  )
  with_old_record(usual_grace, () => {
    save_home("barn", sheet)
    expect status_of("barn") == "north live at 250,000: {fate}"
    expect status_of("flat") == "north not live: there's no slot for it"
  })
}

test "an older record's advert counts as public until a worker finds that it's the hidden one" {
  is_seen_unchanged = each(true, false)
  with_north(1, () => {
    save_home("barn", hidden_barn)
    sync()
    record = read_file("agency/state/north.json") else panic("there's a record")
    write_file("agency/state/north.json", record.replace(`,"may_show_street":false`, ""))
    expect status_of("barn") == "north live at 100"

    if is_seen_unchanged { sync() }
    spoil("barn", :bad_price)
    _ = run_command("sync agency")
    expect Peers.take_events("north")
      == "photo front, barn at 100" + if is_seen_unchanged { "" } else { ", barn withdrawn" }
  })
}

test "in an older record, only a home that gains a link is sent again" {
  with_no_stays_kept(no_swaps, () => {
    path = "agency/listings/mill.json"
    mill = read_file(path) else panic("the mill has a listing")
    write_file(path, mill.replace(`"price"`, each(`"price"`, `"tour": null, "price"`)))
    expect run_command("sync agency") == CommandResult {}

    save_home("barn", Sheet { ..bare_barn, tour: video })
    expect status_of("barn") == "north live at 250,000: to be published at 250,000"
    expect status_of("mill") == "north live at 180,000"
  })
}
