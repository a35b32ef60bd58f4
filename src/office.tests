// An agency's folder on a simulated machine, and the edits that its agents make.
import json
import server/scenarios { peer_address, run_command, write_file }
import ./samples { jpeg, jpeg_segment }

pub data Sheet {
  status: Text = "for_sale",
  price: Int = 100,
  photos: List<Text> = ["front.jpg"],
  priority: Int = 0,
  street: Text = "12 Mill Lane",
  postcode: Text? = none,
  is_hidden: Bool = false,
  description: Text = "",
  has_byte_order_mark: Bool = false,
}

// The title is the home's id, since that's how the fake portals tell the homes apart.
pub fn save_home(id: Str, sheet: Sheet = Sheet {}) {
  contents = """
    \{"status": "{sheet.status}", "title": "{id}", "price": {sheet.price},
     "description": "{sheet.description}", "priority": {sheet.priority},
     "photos": {json.encode(sheet.photos)},
     "address": \{"street": {json.encode(sheet.street)}, "town": "Ely",
       "postcode": {json.encode(sheet.postcode)}, "is_hidden": {sheet.is_hidden}\}\}
    """
  mark = if sheet.has_byte_order_mark { "\u{feff}" } else { "" }
  write_file("agency/listings/{id}.json", "{mark}{contents}")
}

// Every photo has the address in its caption.
pub fn save_photo(name: Str, picture: Str) {
  write_file("agency/photos/{name}", jpeg(picture, jpeg_segment(0xfe, "12 Mill Lane")))
}

// Each portal is a name, and its terms as JSON members.
pub fn save_portals(portals: [(Str, Str)]) {
  entries = portals.map(
    ((name, terms)) => "\{\"name\": \"{name}\", \"url\": \"{peer_address(name)}\", {terms}\}"
  )
  write_file("agency/portals.json", "\{\"portals\": [{entries.join(", ")}]\}")
}

pub fn set_up_agency(portals: [(Str, Str)]) {
  save_portals(portals)
  write_file("agency/listings/.keep", "")
  for name in ["front", "garden", "kitchen", "blurred"] { save_photo("{name}.jpg", name) }
}

// Returns the lines that an agent sees for the home, less its name and the padding.
pub fn status_of(id: Str) -> Text {
  lines =
    run_command("status agency {id}").stdout.lines().map(line => line.words().list()[1..].join(" "))
  lines.join("; ")
}
