import json

const cottage = """
  \{"status": "for_sale", "title": "A cottage", "price": 250000, "photos": ["a.jpg", "b.jpg", "a.jpg"],
   "address": \{"street": "Flat 2, 12 Mill Lane", "town": "Ely", "postcode": "CB7 4AA", "is_hidden": true\}\}
  """

fn sent_for(contents: Str) -> Text {
  :on_market(listing) = parse(contents) else panic("the listing should be on the market")
  json.encode(listing.details)
}

test "the street and the postcode are sent only if the address isn't hidden" {
  start = `{"status":"for_sale","title":"A cottage","description":"","price":250000,`
  expect sent_for(cottage) == start + `"town":"Ely"}`
  expect sent_for(cottage.replace("true", "false"))
    == start + `"street":"Flat 2, 12 Mill Lane","town":"Ely","postcode":"CB7 4AA"}`
}

test "a forgotten or misspelled is_hidden never shows the address" {
  expect parse(cottage.replace(`, "is_hidden": true`, "")) is :unreadable(_)
  expect parse(cottage.replace("true", `false, "is_hiden": true`)) is :unreadable(_)
}

test "a sale counts even if the rest of the file is wrong" {
  expect parse(`{"status": "sold", "price": "lots"}`) == :off_market(:sold)
}

test "a listing's status decides whether it's on the market, however the file was saved" {
  status = each(Status.all)
  (right, wrong) = each(("Ely", "Ely"), ("250000", `"ask"`), (`"title"`, `"titel"`))
  contents = cottage.replace("for_sale", status.name).replace(right, wrong)
  saved = each("", "\u{feff}") + each("", " \n") + contents.replace("\n", each("\n", "\r\n", "\r"))

  if status is :draft | :sold | :withdrawn {
    expect parse(saved) == :off_market(status)
  } else if right == wrong {
    expect parse(saved) is :on_market(listing) and listing.details.status == status
  } else {
    expect parse(saved) is :unreadable(_)
  }
}

test "any file reads the same with a byte order mark as without" (
  status: Status,
  at: u8,
  typo: Text,
) {
  whole = cottage.replace("for_sale", status.name)
  position = Int(at) % whole.size
  contents = "{whole[..position]}{typo}{whole[position..]}".replace("\u{feff}", "")
  expect parse("\u{feff}{contents}") == parse(contents)
}

test "a mistake is reported with its field" {
  expect parse(cottage.replace("250000", "0")) is :unreadable(why) and why.contains("price")
}

test "a half-written file is unreadable" {
  for size in 0..cottage.size { expect parse(cottage[..size]) is :unreadable(_) }
}

test "a photo that's named twice counts once" {
  expect parse(cottage) is :on_market(listing) and listing.photo_names == ["a.jpg", "b.jpg"]
}

// The listing, with this JSON as its tour.
fn with_tour(value: Str, home: Str = cottage) -> Text {
  home.replace(`"price"`, "\"tour\": {value}, \"price\"")
}

test "a tour that isn't a link is a mistake that names the field" {
  value = each(
    `""`,
    `"https://"`,
    `"http://video.example/v/81"`,
    `"HTTPS://video.example/v/81"`,
    `"https:/video.example"`,
    `" https://video.example/v/81"`,
    `"https://video.example/v/81 "`,
    `["https://video.example/v/81"]`,
    `"https://a.example", "tour": "https://b.example"`,
    "81",
    "false",
  )
  expect parse(with_tour(value)) is :unreadable(why) and why.contains("tour")
}

// The file's JSON is at fault here, as it would be in any field, so no field is named.
test "a link with half a character in it isn't patched up" {
  expect parse(with_tour(`"https://video.example/\ud800"`))
    == :unreadable(`"*": has half of a surrogate pair`)
}

test "a link may have any character but a space, a line break or a control character" {
  for code in u32(0)..0x3100 {
    c = Char.of(code) else panic("surrogates come later")
    is_barred = code is 0..=0x20 | 0x7f..=0xa0 | 0x1680 | 0x2000..=0x200a | 0x2028 | 0x2029 | 0x202f
      | 0x205f | 0x3000
    for link in ["https://{c}", "https://a{c}b"] { expect is_link(link) == not is_barred }
  }
}

test "a tour that's null is the same as none" { expect parse(with_tour("null")) == parse(cottage) }

fn toured(street: Str, link: Str, is_hidden: Bool = true) -> Reading {
  home = cottage.replace("Flat 2, 12 Mill Lane", street).replace("true", "{is_hidden}")
  parse(with_tour(json.encode(link), home))
}

test "a link is passed on just as it was written" (typed: Text) {
  link = "https://Video.example:443/a/../%7e{typed}"
  reading = toured("12 Mill Lane", link, is_hidden: false)
  if is_link(link) {
    expect reading is :on_market(listing) and listing.details.tour == link
  } else {
    expect reading is :unreadable(_)
  }
}
