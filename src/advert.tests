import ./samples { details, offer }

test "each requirement is met at its limit, and missed just past it" {
  terms = Terms { slots: 1, min_photos: 2, min_price: 100, max_description: 12 }
  expect terms.shortfall(details(100), 2) is none
  expect terms.shortfall(details(99), 2) == :price_too_low(100)
  expect terms.shortfall(details(100), 1) == :too_few_photos(2)
  expect Terms { ..terms, max_description: 11 }.shortfall(details(), 2) == :description_too_long(11)
}

test "a portal that needs the street gets no home whose address is hidden" {
  hidden = Details { ..details(), street: none }
  expect Terms { slots: 1 }.shortfall(hidden, 1) is none
  expect Terms { slots: 1, needs_street: true }.shortfall(hidden, 1) == :street_hidden
  expect Terms { slots: 1, needs_street: true }.shortfall(details(), 1) is none
}

test "a portal may turn down homes that are under offer" {
  agreed = Details { ..details(), status: :under_offer }
  expect Terms { slots: 1 }.shortfall(agreed, 1) is none
  expect Terms { slots: 1, takes_under_offer: false }.shortfall(agreed, 1) == :under_offer
}

fn version_of(home: Offer) -> Text { home.advert(home.photos).version }

test "the version changes with what a portal shows, and with nothing else" {
  first = version_of(offer(100, ["a", "b"]))
  expect version_of(offer(100, ["a", "b"], priority: 5)) == first
  expect version_of(offer(101, ["a", "b"])) != first
  expect version_of(offer(100, ["b", "a"])) != first
  expect version_of(offer(100, ["a"])) != first
}

fn version_with(take changed: Details) -> Text {
  version_of(Offer.new(Listing { details: changed, priority: 0, photo_names: [] }, []))
}

test "a change to any one detail changes the version" {
  first = details()
  changed = each(
    Details { ..first, status: :under_offer },
    Details { ..first, title: "A barn" },
    Details { ..first, description: "" },
    Details { ..first, price: 99 },
    Details { ..first, bedrooms: none },
    Details { ..first, street: none },
    Details { ..first, town: "Soham" },
    Details { ..first, postcode: "CB7 4AA" },
    Details { ..first, tour: "https://video.example/v/81" },
  )
  expect version_with(changed) != version_with(first)
}
