// Homes and photos for tests.
import ./advert { Offer, Photo }
import ./listing { Details, Listing, Price }
import ./plan { Home }

pub const today = Moment.from_seconds(1_800_000_000)

pub fn details(price: Price = 100) -> Details {
  Details {
    status: :for_sale,
    title: "A house",
    description: "Près du café",
    price,
    bedrooms: 3,
    street: "1 High Street",
    town: "Ely",
    postcode: none,
    tour: none,
  }
}

pub fn offer(price: Price = 100, photo_ids: [Text] = [], priority: Int = 0) -> Offer {
  photos = photo_ids.map(id => Photo { name: "{id}.jpg", id })
  Offer.new(Listing { details: details(price), priority, photo_names: [] }, photos)
}

pub fn home(id: Str, price: Int = 100, photo_ids: [Text] = [], priority: Int = 0) -> Home {
  Home { id, source: :offered(offer(price, photo_ids, priority)) }
}

pub fn sold(id: Str) -> Home { Home { id, source: :unavailable(:off_market(:sold)) } }

pub fn jpeg_segment(marker: u8, content: [u8]) -> List<u8> {
  var segment: List<u8> = [0xff, marker]
  segment.put_be16(u16(content.size + 2))
  segment + content
}

// Returns a file with a JPEG's structure.
pub fn jpeg(pixels: [u8], metadata: [u8] = []) -> List<u8> {
  concat([[0xff, 0xd8], metadata, jpeg_segment(0xda, "scan"), pixels, [0xff, 0xd9]])
}
