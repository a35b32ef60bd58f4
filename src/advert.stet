// What a portal asks of a home, and the advert that the home would have there.
import codec
import json { Json }
import sha256
import ./listing { Details, Listing }

// One portal's limits and requirements.
pub data Terms {
  slots: Size,
  min_photos: Size = 1,
  max_photos: Size? = none,
  min_price: Size = 0,
  max_description: Size? = none,  // in characters
  needs_street: Bool = false,
  takes_under_offer: Bool = true,
  grace_seconds: Size = 900,       // how long a home stays up while its essentials can't be read
  min_stay_seconds: Size? = none,  // Without it, no home is replaced by a better one.
} where (max_photos else min_photos) >= min_photos, "max_photos is below min_photos"

pub Terms is Json

// A portal only sees `id`, since a file's name may have the address in it. A photo gets a new id
// whenever its file changes.
pub data Photo { name: Text, id: Text }

// A home that's on the market.
pub type Offer {
  pub readonly details: Details,
  pub readonly priority: Int,
  pub readonly photos: List<Photo>,
  details_digest: Text,
}

pub Offer is Equal

pub fn Offer.new(source: Listing, take photos: List<Photo>) -> Offer {
  claim result.details == source.details and result.priority == source.priority
  claim result.photos == old photos

  details_digest = digest(json.encode(source.details))
  Offer { details: source.details, priority: source.priority, photos, details_digest }
}

// `version` is the same for two adverts only if a portal would show the same for both.
pub data Advert { details: Details, photo_ids: List<Text>, version: Text }

pub fn Offer.advert(self, photos: [Photo]) -> Advert {
  claim result.details == @details

  Advert { details: @details, photo_ids: photos.map(photo => photo.id), version: @version(photos) }
}

pub fn Offer.version(self, photos: [Photo]) -> Text {
  var content = copy @details_digest
  for photo in photos { content.add(" {photo.id}") }
  digest(content)
}

pub fn digest(text: Str) -> Text { codec.hex(sha256.sha256(text)[..12]) }

// A requirement that a home doesn't meet, with the portal's limit if it has one.
pub type Shortfall =
  | under_offer
  | street_hidden
  | price_too_low(Int)
  | description_too_long(Int)
  | too_few_photos(Int)

// The requirements in README.md.
pub spec fn Terms.are_met_by(self, details: Details, usable_photos: Int) -> Bool {
  (details.status is :for_sale or @takes_under_offer)
    and (details.street is not none or not @needs_street)
    and details.price >= @min_price
    and not (@max_description is some(limit) and details.description.char_count() > limit)
    and usable_photos >= @min_photos
}

pub fn Terms.shortfall(self, details: Details, usable_photos: Size) -> Shortfall? {
  claim (result is none) == @are_met_by(details, usable_photos)

  if details.status is :under_offer and not @takes_under_offer { return :under_offer }
  if @needs_street and details.street is none { return :street_hidden }
  if details.price < @min_price { return :price_too_low(@min_price) }
  if @max_description is some(limit) and details.description.char_count() > limit {
    return :description_too_long(limit)
  }

  if usable_photos < @min_photos { return :too_few_photos(@min_photos) }
  none
}
