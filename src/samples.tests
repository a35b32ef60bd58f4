// Homes for the tests of the modules that don't read files.
import ./advert { Offer, Photo }
import ./listing { Details, Listing, Price }

pub fn details(price: Price = 100) -> Details {
  Details {
    status: :for_sale,
    title: "A house",
    description: "Près du café",
    price,
    bedrooms: 3,
    street: "1 High Street",
    town: "Ely",
    postcode: none,
  }
}

pub fn offer(price: Price = 100, photo_ids: [Text] = [], priority: Int = 0) -> Offer {
  photos = photo_ids.map(id => Photo { name: "{id}.jpg", id })
  Offer.new(Listing { details: details(price), priority, photo_names: [] }, photos)
}
