// Reads the file that an agent edits. A hidden address goes no further than this module, so the
// rest of the program has no way to send one. That's why the search for mentions of it is in two
// parts of this module, and not in a module of its own.
import json { Json }
import text_search
import unicode

part mentions, phrases

pub table Status | is_on_market: Bool {
  draft          | false
  for_sale       | true
  under_offer    | true
  sold           | false
  withdrawn      | false
}

pub Status is Json

// The only statuses that an advert can have.
pub type Advertised = Status where it is :for_sale | :under_offer

pub type Price = Int where it > 0
pub type Bedrooms = Int where it >= 0
type Filled = Text where not it.is_blank(), "can't be blank"

type Link = Text
  where is_link(it), "must be an https:// link with no spaces, line breaks or control characters"

fn is_link(text: Str) -> Bool {
  rest = text.strip_prefix("https://") else return false
  not rest.is_empty()
    and not rest.char_list().any(c => c.is_space() or unicode.category(c) is :control)
}

// `is_hidden` has no default, so an address is never shown just because the field was forgotten.
data Address is Json { street: Filled, town: Filled, postcode: Text? = none, is_hidden: Bool }

data ListingFile is Json {
  status: Advertised,
  title: Filled,
  description: Text = "",
  price: Price,
  bedrooms: Bedrooms? = none,
  address: Address,
  photos: List<Text> = [],
  priority: Int = 0,
  tour: Link? = none,
}

data StatusOnly is Json { status: Status }
data HidingOnly is Json { address: Hiding }
data Hiding { is_hidden: Bool }

// What can be read of the two fields that say whether an advert may stay up.
pub data Essentials { has_status: Bool, is_hidden: Bool? }

pub fn Essentials.are_readable(self) -> Bool { @has_status and @is_hidden is not none }

// All that a portal may be told about a home, apart from its photos.
pub data Details {
  status: Advertised,
  title: Text,
  description: Text,
  price: Price,
  bedrooms: Bedrooms?,
  street: Text?,
  town: Text,
  postcode: Text?,
  tour: Text?,
}

pub Details is Json

pub data Listing { details: Details, priority: Int, photo_names: List<Text> }

// The part of a listing that mentions its hidden address.
pub type Giveaway = words | tour

pub type Reading =
  | on_market(Listing)
  | off_market(Status)
  | reveals_address(Giveaway)
  | unreadable(Text)

pub fn parse(contents: Str) -> Reading {
  // A sale counts even if something else in the file is wrong, or it has a byte order mark.
  claim every said: StatusOnly {
    if json.means(json.unmarked(contents), said) and said.status is :draft | :sold | :withdrawn {
      result == :off_market(said.status)
    }
  }

  claim if result is :off_market(status) {
    status is :draft | :sold | :withdrawn
      and json.means(json.unmarked(contents), StatusOnly { status })
  }

  // Any other valid listing is judged by its words.
  claim if json.decode_strict<ListingFile>(contents) returns file {
    result is :off_market(_) or result == for_portals(file)
  }

  if status_in(contents) is some(status) and not status.is_on_market { return :off_market(status) }

  file = json.decode_strict<ListingFile>(contents) catch e { return :unreadable("{e}") }
  for_portals(file)
}

// Each field is read by itself, whatever else is wrong with the listing.
pub fn essentials(contents: Str) -> Essentials {
  claim result.has_status == any said: StatusOnly { json.means(json.unmarked(contents), said) }
  claim every is_hidden: Bool {
    (result.is_hidden == is_hidden)
      == json.means(json.unmarked(contents), HidingOnly { address: Hiding { is_hidden } })
  }

  Essentials { has_status: status_in(contents) is not none, is_hidden: is_hidden_in(contents) }
}

fn is_hidden_in(contents: Str) -> Bool? {
  only = json.decode<HidingOnly>(contents) catch _ { return none }
  only.address.is_hidden
}

// Unlike `try_decode`, `decode` skips a byte order mark, as `decode_strict` does.
fn status_in(contents: Str) -> Status? {
  only = json.decode<StatusOnly>(contents) catch _ { return none }
  only.status
}

fn for_portals(file: ListingFile) -> Reading {
  // A hidden address is left out, and none of the texts that are sent mentions it.
  claim if result is :on_market(listing) and file.address.is_hidden {
    listing.details.street is none
      and listing.details.postcode is none
      and not file.address.is_mentioned_in(listing.details.title)
      and not file.address.is_mentioned_in(listing.details.description)
      and not file.address.is_mentioned_in(listing.details.town)
      and not (listing.details.tour is some(link) and file.address.is_mentioned_in_link(link))
  }

  claim if not file.address.is_hidden {
    result is :on_market(listing) and listing.details.street == file.address.street
  }

  // A mention isn't taken for a typing mistake, which would leave the home live. Nothing else here
  // holds a home back.
  claim if file.address.is_hidden
      and (file.address.is_mentioned_in(file.title)
        or file.address.is_mentioned_in(file.description)
        or file.address.is_mentioned_in(file.address.town)) {
    result is :reveals_address(:words)
  } else if file.address.is_hidden
      and file.tour is some(link)
      and file.address.is_mentioned_in_link(link) {
    result is :reveals_address(:tour)
  } else {
    result is :on_market(listing)
      and listing.priority == file.priority
      and listing.details.status == file.status
      and listing.details.title == file.title
      and listing.details.description == file.description
      and listing.details.price == file.price
      and listing.details.bedrooms == file.bedrooms
      and listing.details.town == file.address.town
      and listing.details.tour == file.tour
      and (file.address.is_hidden or listing.details.postcode == file.address.postcode)
  }

  address = file.address
  is_mentioned = address.is_mentioned_in(file.title)
    or address.is_mentioned_in(file.description)
    or address.is_mentioned_in(address.town)
  if address.is_hidden and is_mentioned { return :reveals_address(:words) }
  if address.is_hidden and file.tour is some(link) and address.is_mentioned_in_link(link) {
    return :reveals_address(:tour)
  }

  details = Details {
    status: file.status,
    title: file.title,
    description: file.description,
    price: file.price,
    bedrooms: file.bedrooms,
    street: if address.is_hidden { none } else { address.street },
    town: address.town,
    postcode: if address.is_hidden { none } else { address.postcode },
    tour: file.tour,
  }

  :on_market(Listing { details, priority: file.priority, photo_names: Set.of(file.photos).keys() })
}
