import ./advert
import ./ledger { Answer }
import ./listing { Details, Listing }
import ./samples { details, home, sold, today }

const two_slots = Terms { slots: 2, min_photos: 0 }

// Returns the ledger after the portal has given this answer to each home's publication.
fn after_publishing(homes: [Home], answer: Answer = :accepted) -> Ledger {
  var book = Ledger.new()
  for Placement { home: id, standing, .. } in place(homes, Ledger.new(), two_slots, today) {
    :needs_publishing(ad) = standing else continue
    sent = book.begin_publication(id, ad, two_slots) else panic("there's a slot")
    book.finish_publication(sent, answer, 0s, today)
  }

  book
}

fn standings(homes: [Home], book: Ledger, terms: Terms = two_slots) -> List<Standing> {
  place(homes, book, terms, today).map(placement => placement.standing)
}

test "homes are ranked by priority, then status, then price, then name" {
  agreed = Listing {
    details: Details { ..details(999), status: :under_offer },
    priority: 0,
    photo_names: [],
  }

  var homes: List<Home> = [
    sold("a"),
    home("lowest", 999, priority: Int.min_value()),
    Home { id: "agreed", source: :offered(Offer.new(agreed, [])) },
    home("tie-2"),
    home("tie-1"),
    home("dear", 101),
    home("promoted", 1, priority: 1),
  ]
  sort_best_first(edit homes)
  expect homes.map(each_home => each_home.id).join(" ")
    == "promoted dear tie-1 tie-2 agreed lowest a"
}

test "free slots go to the best homes that are eligible" {
  homes = [home("a", 1), home("b"), home("c"), home("d")]
  expect standings(homes, Ledger.new(), Terms { ..two_slots, min_price: 2 }) is [
    :left_out(:shortfall(:price_too_low(2))),
    :needs_publishing(_),
    :needs_publishing(_),
    :left_out(:no_slot),
  ]
}

test "a live home isn't pushed out, and a sold one's slot isn't free until it's withdrawn" {
  book = after_publishing([home("b"), home("c")])
  expect standings([home("a"), home("b"), sold("c")], book)
    is [:left_out(:no_slot), :live, :left_out(:unavailable(:off_market(:sold)))]
}

test "if the limit is lowered, the worst homes go" {
  homes = [home("a"), home("b")]
  expect standings(homes, after_publishing(homes), Terms { ..two_slots, slots: 1 })
    is [:live, :left_out(:no_slot)]
}

test "a home is published again if it has changed, or if there was no answer" {
  expect standings([home("a", 90)], after_publishing([home("a")])) is [:needs_publishing(_)]
  expect standings([home("a")], after_publishing([home("a")], :unknown)) is [:needs_publishing(_)]
}

test "a refused advert isn't sent again until it changes" {
  book = after_publishing([home("a")], :refused("no"))
  expect standings([home("a")], book) == [:left_out(:refused("no"))]
  expect standings([home("a", 90)], book) is [:needs_publishing(_)]
}

test "photos go first, and a refused one is replaced by the next until too few are left" {
  terms = Terms { slots: 1, min_photos: 2, max_photos: 2 }
  homes = [home("a", photo_ids: ["1", "2", "3"])]
  var book = Ledger.new()
  book.record_photo("a", "1", :accepted)
  expect standings(homes, book, terms) is [:needs_photos([Photo { id: "2", .. }])]
  book.record_photo("a", "2", :refused("blurred"))
  expect standings(homes, book, terms) is [:needs_photos([Photo { id: "3", .. }])]
  book.record_photo("a", "3", :accepted)
  expect standings(homes, book, terms) is [:needs_publishing(ad)] and ad.photo_ids == ["1", "3"]
  book.record_photo("a", "3", :refused("dark"))
  expect standings(homes, book, terms) == [:left_out(:shortfall(:too_few_photos(2)))]
}

test "a home that's being edited keeps its place, but a sale doesn't wait" {
  book = after_publishing([home("a"), home("b")])
  homes = [Home { ..home("a", 1), is_settled: false }, Home { ..sold("b"), is_settled: false }]
  expect standings(homes, book, Terms { ..two_slots, min_price: 2 })
    == [:on_hold, :left_out(:unavailable(:off_market(:sold)))]
}

test "an unreadable listing stays only if the portal has confirmed it" {
  broken = [Home { id: "a", source: :unavailable(:unreadable("typo")) }]
  expect standings(broken, after_publishing([home("a")])) == [:on_hold]
  expect standings(broken, after_publishing([home("a")], :unknown))
    is [:left_out(:unavailable(:unreadable(_)))]
}

test "a home whose file is gone is withdrawn" {
  expect place([], after_publishing([home("a")]), two_slots, today)
    == [Placement { home: "a", standing: :left_out(:unavailable(:removed)) }]
}
