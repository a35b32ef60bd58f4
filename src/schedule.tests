import ./samples { home, sold, today }

fn with_slots(slots: Size) -> Schedule {
  Schedule.new(Terms { slots, min_photos: 0 }, 60s, Ledger.new())
}

// Starts all that can start, and returns those jobs in words.
fn Schedule.start(edit self, homes: [Home], now: Duration = 0s) -> Text {
  placements = plan.place(homes, @book, @terms, today)
  var started = List<Text>()
  while @start_next(placements, now) is some(job) {
    started.push(match job {
      :upload(upload) => "upload {upload.photo.id}"
      :publish(_) => "publish {job.home()}"
      :withdraw(_) => "withdraw {job.home()}"
    })
  }

  started.join(", ")
}

fn Schedule.finish_all(edit self, outcome: Outcome = :accepted, now: Duration = 0s) {
  for job in copy @running { @finish(job, outcome, now, today) }
}

test "photos go up three at a time, and the advert follows the last of them" {
  var portal = with_slots(1)
  homes = [home("a", photo_ids: ["1", "2", "3", "4"])]
  expect portal.start(homes) == "upload 1, upload 2, upload 3"
  portal.finish_all()
  expect portal.start(homes) == "upload 4"
  expect portal.start(homes) == ""
  portal.finish_all()
  expect portal.start(homes) == "publish a"
  portal.finish_all()
  expect portal.start(homes) == ""
}

test "withdrawals go first, then adverts, then photos" {
  var portal = with_slots(3)
  _ = portal.start([home("b"), home("c")])
  portal.finish_all()
  expect portal.start([home("a", photo_ids: ["1"]), home("b", price: 90), sold("c")])
    == "withdraw c, publish b, upload 1"
}

test "a withdrawal doesn't wait for other homes' uploads" {
  var portal = with_slots(2)
  _ = portal.start([home("b")])
  portal.finish_all()
  busy = home("a", photo_ids: ["1", "2", "3", "4"])
  _ = portal.start([busy, home("b")])
  expect portal.start([busy, sold("b")]) == "withdraw b"
}

test "a home in doubt is withdrawn at once, and again before its slot is given away" {
  var portal = with_slots(1)
  _ = portal.start([home("a"), home("b")])
  portal.finish_all(:unknown("timed out"), 10s)

  homes = [home("b"), sold("a")]
  expect portal.start(homes, 10s) == "withdraw a"
  portal.finish_all(:accepted, 11s)
  expect portal.start(homes, 69s) == ""
  expect portal.start(homes, 70s) == "withdraw a"
  portal.finish_all(:accepted, 71s)
  expect portal.start(homes, 71s) == "publish b"
}

test "a new price isn't sent while the old one could still overtake it" {
  var portal = with_slots(1)
  _ = portal.start([home("a")])
  portal.finish_all(:unknown("timed out"), 10s)
  expect portal.start([home("a", price: 90)], 69s) == ""
  expect portal.start([home("a", price: 90)], 70s) == "publish a"
}

test "a home that fails waits longer each time, and doesn't hold up the others" {
  var portal = with_slots(2)
  for now in [0s, 1s, 3s] {
    expect portal.start([home("a")], now) == "publish a"
    portal.finish_all(:failed("conflict"), now)
  }

  expect portal.start([home("a"), home("b")], 6s) == "publish b"
  expect portal.start([home("a"), home("b")], 7s) == "publish a"
}

test "a withdrawal is tried every ten seconds, however often it fails" {
  var portal = with_slots(1)
  _ = portal.start([home("a")])
  portal.finish_all()
  outcome = each(Outcome.refused("no"), Outcome.unknown("lost"))
  for attempt in 0..100 {
    expect portal.start([sold("a")], 10s * attempt) == "withdraw a"
    portal.finish_all(outcome, 10s * attempt)
  }
}

test "a withdrawal gets its turn behind eight that keep timing out" {
  ids = ["a", "b", "c", "d", "e", "f", "g", "h", "i"]
  var portal = with_slots(ids.size)
  while portal.start(ids.map(id => home(id))) != "" { portal.finish_all() }

  var started = ""
  for round in 0..30 {
    started.add(portal.start(ids.map(id => sold(id)), 20s * round))
    portal.finish_all(:unknown("timed out"), 20s * (round + 1))
  }

  expect started.contains("withdraw i")
}

test "a portal that asks for a pause gets no calls, and then the withdrawal first" {
  var portal = with_slots(2)
  _ = portal.start([home("b")])
  portal.finish_all()
  _ = portal.start([home("a"), home("b")])
  portal.finish_all(:unavailable("busy", 30s))
  expect portal.start([home("a"), sold("b")], 29s) == ""
  expect portal.start([home("a"), sold("b")], 30s) == "withdraw b, publish a"
}

test "a photo isn't sent twice from one plan" {
  var portal = with_slots(1)
  placements = plan.place([home("a", photo_ids: ["1"])], portal.book, portal.terms, today)
  expect portal.start_next(placements, 0s) is some(:upload(_))
  portal.finish_all()
  expect portal.start_next(placements, 0s) is none
}

test "a portal that's down is tried every ten seconds, and a failing home every five minutes" {
  (outcome, gap) =
    each<(Outcome, Duration)>((:unavailable("down", 0s), 10s), (:failed("conflict"), 5m))
  var portal = with_slots(1)
  for attempt in 0..100 {
    expect portal.start([home("a")], gap * attempt) == "publish a"
    portal.finish_all(outcome, gap * attempt)
  }
}

test "a portal's pauses start short again once it has answered" {
  var portal = with_slots(1)
  for attempt in 0..6 {
    expect portal.start([home("a")], 10s * attempt) == "publish a"
    portal.finish_all(
      if attempt == 4 { :failed("conflict") } else { :unavailable("down", 0s) },
      10s * attempt,
    )
  }

  expect portal.start([home("a")], 51s) == "publish a"
}
