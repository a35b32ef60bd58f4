// An agency's folder on a simulated machine, and the edits that its agents make.
import json { Json }
import server/scenarios { peer_address, read_file, write_file }
import /src/samples { jpeg, jpeg_segment }

pub data Sheet {
  status: Text = "for_sale",
  title: Text? = none,
  price: Int = 100,
  photos: List<Text> = ["front.jpg"],
  priority: Int = 0,
  street: Text = "12 Mill Lane",
  town: Text = "Ely",
  postcode: Text? = none,
  is_hidden: Bool = false,
  description: Text = "",
  tour: Text? = none,
  has_byte_order_mark: Bool = false,
}

// The usual title is the home's id, since that's how the fake portals tell the homes apart.
pub fn save_home(id: Str, sheet: Sheet = Sheet {}) {
  tour = if sheet.tour is some(link) { " \"tour\": {json.encode(link)}," } else { "" }
  contents = """
    \{"status": "{sheet.status}", "title": "{sheet.title else id}", "price": {sheet.price},
     "description": "{sheet.description}", "priority": {sheet.priority},
     "photos": {json.encode(sheet.photos)},{tour}
     "address": \{"street": {json.encode(sheet.street)}, "town": "{sheet.town}",
       "postcode": {json.encode(sheet.postcode)}, "is_hidden": {sheet.is_hidden}\}\}
    """
  mark = if sheet.has_byte_order_mark { "\u{feff}" } else { "" }
  write_file("agency/listings/{id}.json", "{mark}{contents}")
}

// What can go wrong as a listing is saved, and which of its fields can still be read afterward.
pub table Slip   | keeps_status: Bool | keeps_is_hidden: Bool {
  odd_status     | false              | true
  no_status      | false              | true
  odd_is_hidden  | true               | false
  no_is_hidden   | true               | false
  stray_comma    | false              | false
  utf16          | false              | false
  empty          | false              | false
  bad_price      | true               | true
  blank_town     | true               | true
  unknown_field  | true               | true
  repeated_field | true               | true
  missing_photo  | true               | true
  bad_tour       | true               | true
}

// Saves the home's listing again, with this slip in it.
pub fn spoil(id: Str, slip: Slip) {
  path = "agency/listings/{id}.json"
  good = read_file(path) else panic("the home has a listing")
  bad: Text = match slip {
    :odd_status => good.replace("for_sale", "Sold")
    :no_status => good.replace(`"status"`, `"state"`)
    :odd_is_hidden => good.replace("true", `"yes"`).replace("false", `"no"`)
    :no_is_hidden => good.replace("is_hidden", "is_hiden")
    :stray_comma => good.replace(`}}`, `},}`)
    :utf16 => return write_file(path, concat([[0xff, 0xfe], good.bytes.flat_map(c => [c, 0])]))
    :empty => ""
    :bad_price => good.replace(`"price": `, `"price": -`)
    :blank_town => good.replace("Ely", "")
    :unknown_field => good.replace("priority", "priorty")
    :repeated_field => good.replace(`"price"`, `"price": 1, "price"`)
    :missing_photo => good.replace(`["`, `["lost.jpg", "`)
    :bad_tour => good.replace(`"price"`, `"tour": "to follow", "price"`)
  }

  write_file(path, bad)
}

// Every photo has the address in its caption.
pub fn save_photo(name: Str, picture: Str) {
  write_file("agency/photos/{name}", jpeg(picture, jpeg_segment(0xfe, "12 Mill Lane")))
}

pub fn save_half_a_photo(name: Str) {
  whole = jpeg("repainted")
  write_file("agency/photos/{name}", whole[..whole.size / 2])
}

// An entry in portals.json. A field that's none is left out, so that the program's default applies.
pub data PortalEntry {
  name: Text,
  url: Text = "",  // `save_portals` fills this in.
  slots: Int = 1,
  min_photos: Int? = none,
  max_photos: Int? = none,
  min_price: Int? = none,
  max_description: Int? = none,
  needs_street: Bool? = none,
  takes_under_offer: Bool? = none,
  late_seconds: Int? = none,
  grace_seconds: Int? = none,
  min_stay_seconds: Int? = none,
}

PortalEntry is Json

pub const north = PortalEntry { name: "north" }
pub const south = PortalEntry { name: "south" }

pub fn save_portals(portals: [PortalEntry]) {
  entries = portals.map(portal => PortalEntry { ..portal, url: peer_address(portal.name) })
  write_file("agency/portals.json", "\{\"portals\": {json.encode(entries)}\}")
}

pub fn set_up_agency(portals: [PortalEntry]) {
  save_portals(portals)
  write_file("agency/listings/.keep", "")
  for name in ["front", "garden", "kitchen", "blurred"] { save_photo("{name}.jpg", name) }
}
