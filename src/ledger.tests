import json
import ./samples { offer, today }
import ./saved { PortalState }

const one_slot = Terms { slots: 1, min_photos: 0 }

fn advert_with(photo_ids: [Text] = [], price: Int = 100) -> Advert {
  home = offer(price, photo_ids)
  home.advert(home.photos)
}

fn Ledger.publish(edit self, home: Str, answer: Answer, now: Duration = 0s, price: Int = 100) {
  sent = @begin_publication(home, advert_with([], price), one_slot) else panic("there's no room")
  @finish_publication(sent, answer, now, today + now)
}

fn Ledger.withdraw(edit self, home: Str, answer: Answer, now: Duration) {
  sent = @begin_withdrawal(home, 60s, now)
  @finish_withdrawal(sent, answer, now)
}

test "a publication takes its slot before there's an answer" {
  var ledger = Ledger.new()
  expect ledger.begin_publication("a", advert_with(), one_slot) is not none
  expect ledger.begin_publication("b", advert_with(), one_slot) is none
  expect ledger.confirmed("a") is none
}

test "a publication needs enough photos, all of them accepted for that home" {
  terms = Terms { slots: 1, min_photos: 2 }
  var ledger = Ledger.new()
  ledger.record_photo("a", "1", :accepted)
  ledger.record_photo("a", "2", :refused("blurred"))
  ledger.record_photo("b", "3", :accepted)
  expect ledger.begin_publication("a", advert_with(["1"]), terms) is none
  expect ledger.begin_publication("a", advert_with(["1", "2"]), terms) is none
  expect ledger.begin_publication("a", advert_with(["1", "3"]), terms) is none

  ledger.record_photo("a", "3", :accepted)
  expect ledger.begin_publication("a", advert_with(["1", "3"]), terms) is not none
}

test "a call that had no effect leaves the slot as it was" {
  answer = each(Answer.not_done, Answer.refused("no"))
  var ledger = Ledger.new()
  ledger.publish("a", answer)
  expect ledger.slots.is_empty()

  ledger.publish("a", :accepted)
  ledger.publish("a", answer, price: 90)
  expect ledger.confirmed("a")?.price == 100
}

test "a refusal doesn't free a slot that an earlier, unanswered call may have filled" {
  var ledger = Ledger.new()
  ledger.publish("a", :unknown)
  ledger.publish("a", :refused("no"), 2m)
  expect ledger.slots.has("a")
}

test "a withdrawal frees the slot only once a late publication can't undo it" {
  var ledger = Ledger.new()
  ledger.publish("a", :unknown, 10s)
  ledger.withdraw("a", :accepted, 69s)
  expect ledger.slots.has("a")
  ledger.withdraw("a", :accepted, 70s)
  expect ledger.slots.is_empty()
}

test "after a restart, a call that was under way is in doubt for the whole time again" {
  var ledger = Ledger.new()
  ledger.publish("a", :unknown, 1h)
  expect json.decode<Ledger>(json.encode(ledger)).doubt_ends("a", 60s) == 60s
}

test "all that a ledger says of slots, photos and refusals is read back" (ledger: Ledger) {
  loaded = json.decode<Ledger>(json.encode(ledger))
  expect loaded.photos == ledger.photos and loaded.refusals == ledger.refusals
  expect loaded.successors == ledger.successors and loaded.slots.size == ledger.slots.size
  for home, slot in ledger.slots {
    expect loaded.slots.get(home) == Slot { ..slot, last_doubt: 0s, is_publishing: false }
  }
}

test "photos have to be uploaded again after a withdrawal" {
  var ledger = Ledger.new()
  ledger.publish("a", :accepted)
  ledger.record_photo("a", "1", :accepted)
  ledger.withdraw("a", :unknown, 0s)
  expect not ledger.has_accepted("a", "1")
}

test "a refused photo stays refused while its home is published and withdrawn" {
  var ledger = Ledger.new()
  ledger.record_photo("a", "1", :refused("blurred"))
  ledger.publish("a", :accepted)
  ledger.withdraw("a", :accepted, 0s)
  expect ledger.verdict("a", "1") == :refused("blurred")
}

test "a refusal is forgotten once a later advert is accepted" {
  var ledger = Ledger.new()
  ledger.publish("a", :refused("no"))
  ledger.publish("a", :accepted, price: 90)
  expect ledger.refusals.is_empty()
}

test "an older record's files that weren't whole are told from a portal's refusals" {
  why = "it isn't a whole JPEG or PNG file"
  verdicts = `{"1": {"refused": "` + why + `"}, "2": {"refused": "blurred"}, "3": "accepted"}`
  var state = json.decode_saved<PortalState>(`{"ledger": {"photos": {"a": ` + verdicts + `}}}`)
  expect state.ledger.photos["a"].values() == [:not_whole, :refused("blurred"), :accepted]

  // From now on, a portal's refusal stays one whatever it says.
  state.ledger.record_photo("a", "4", :refused(why))
  expect json.decode_saved<PortalState>(json.encode(state)).ledger.photos == state.ledger.photos
}

test "a stay counts from the first confirmation, and starts afresh in a new slot" {
  var ledger = Ledger.new()
  ledger.publish("a", :unknown)
  expect not ledger.has_stayed("a", 0, today + 1h)

  ledger.publish("a", :accepted, 100s)
  ledger.publish("a", :accepted, 130s, price: 90)
  ledger = json.decode<Ledger>(json.encode(ledger))
  expect not ledger.has_stayed("a", 60, today + each(-24h, 159s))
  expect ledger.has_stayed("a", 60, today + 160s)
  expect not ledger.has_stayed("a", 1 << 56, today + 160s)

  ledger.withdraw("a", :accepted, 200s)
  ledger.publish("a", :accepted, 200s)
  expect not ledger.has_stayed("a", 60, today + 259s)
}

test "a home in an older record has had its stay, even if it's unconfirmed" {
  var state = json.decode_saved<PortalState>(`{"ledger": {"slots": {"a": {"open_calls": 1}}}}`)
  expect state.ledger.has_stayed("a", 604_800, today)
  state.ledger.publish("a", :accepted)
  expect state.ledger.has_stayed("a", 604_800, today)
}

test "a record calls its successors newcomers" {
  state = json.decode_saved<PortalState>(`{"ledger": {"stet_version": 2, "newcomers": ["a"]}}`)
  expect state.ledger.successors.keys() == ["a"]
  expect json.encode(state).contains(`"newcomers":["a"]`)
}
