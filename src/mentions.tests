test "a listing whose words give away its hidden address is held back" {
  mention =
    each("12 Mill Lane", "On MILL  lane.", "mill-lane", "12 Mill Ln", "At cb74aa", "CB7 4AA")
  place = each("A cottage", "Ely")
  expect parse(cottage.replace(place, mention)) is :reveals_address(:words)
  expect parse(cottage.replace(`"price"`, `"description": "` + mention + `", "price"`))
    is :reveals_address(:words)
  expect parse(cottage.replace(place, mention).replace("true", "false")) is :on_market(_)
}

test "ordinary words don't count as the address" {
  title = each("A flat with 2 rooms", "Near the windmill lane", "An old mill on a lane")
  expect parse(cottage.replace("A cottage", title)) is :on_market(_)
}

test "an address in any script is found, whatever its case" {
  german = cottage.replace("Flat 2, 12 Mill Lane", "Mühlstraße 5")
  expect parse(german.replace("A cottage", "MÜHLSTRASSE 5")) is :reveals_address(:words)
}

test "an address is found in capitals as its own language writes them" {
  (street, capitals) = each(
    ("Atatürk Bulvarı 5", "ATATÜRK BULVARI 5"),
    ("Οδός Ερμού 5", "ΟΔΟΣ ΕΡΜΟΥ 5"),
    ("Rue de l'Église", "RUE DE L'EGLISE"),
  )
  expect gives_away(street, capitals) and gives_away(capitals, street)
}

fn hidden_home(street: Str, description: Str, title: Str = "A home", town: Str = "Ely") -> Reading {
  address = Address { street: "{street}", town: "{town}", is_hidden: true }
  parse(json.encode(ListingFile {
    status: :for_sale,
    title: "{title}",
    description,
    price: 1,
    address,
  }))
}

fn gives_away(street: Str, text: Str) -> Bool {
  hidden_home(street, text) is :reveals_address(:words)
}

// What an agent might type ahead of a house number. Some of it touches the number.
table Lead   | text: Str {
  house      | "Rose Cottage "
  flat       | "Flat 2 "
  floor      | "1st floor "
  number     | "14"
  no         | "No"
  numero     | "№"
  town       | "Ely"
  comma      | ","
  line_break | "\n"
  space      | " "
  slash      | "/"
}

const roads: List<Text> = [
  "12 Mill Lane",
  "7a Broadway",
  "12-14 Old Mill Lane",
  "350 5th Avenue",
  "١٢ شارع النيل",
]

// Every run of the street's words, as a description might have it.
fn excerpts(street: Str) -> List<Text> {
  all = street.split_in(ascii_set(" ,\n-")).filter(word => not word.is_empty())
  var found = List<Text>()
  for start in 0..all.size {
    for end in start..all.size { found.push("See {all[start..=end].join(" ")} today.") }
  }

  found
}

test "a hidden number and road are never sent, whatever stands before them" (leads: List<Lead>) {
  lead = leads.first_items(6).map(piece => piece.text).join("")

  // A digit that touches the number would make it another number.
  gap = if leads.first_items(6).last() == Lead.number { " " } else { "" }
  for road in roads {
    for ending in ["", ", Ely", "\nStuntney", " Stuntney"] {
      street = "{lead}{gap}{road}{ending}"
      expect hidden_home(street, "Viewings at {road} on Saturday.") is :reveals_address(:words)
      expect hidden_home(street, "", title: road) is :reveals_address(:words)
      expect hidden_home(street, "", town: road) is :reveals_address(:words)
    }

    for text in excerpts(road) {
      if gives_away(road, text) { expect gives_away("{lead}{gap}{road}", text) }
    }
  }
}

const roads_before_numbers: List<Text> = [
  "Via Roma 12",
  "Via Roma, 12",
  "Via Roma 12-14",
  "Via Roma 12/A",
  "Via Roma n. 12",
  "Via 4 Novembre 12",
  "Mühlstraße 5a",
  "Mühlstraße5",
  "شارع النيل ١٢",
  "गांधी मार्ग 12",
  "建国路88号",
  "銀座4-5-6",
  "테헤란로 12",
  "ถนนสุขุมวิท 12",
]

test "a hidden road and number are never sent, whatever stands before them" (leads: List<Lead>) {
  lead = leads.first_items(6).map(piece => piece.text).join("")
  for road in roads_before_numbers {
    for ending in ["", ", Ely", "\nStuntney", "，3单元", "، الجيزة"] {
      street = "{lead} {road}{ending}"
      expect hidden_home(street, "Viewings at {road} on Saturday.") is :reveals_address(:words)
      expect hidden_home(street, "", title: road) is :reveals_address(:words)
      for gap in ["", "-"] {
        link = "https://video.example/tour{gap}{road.replace(" ", gap)}{gap}video"
        expect toured(street.replace("\n", `\n`), link) == :reveals_address(:tour)
      }
    }
  }
}

test "in a script without spaces, each number is secret with two characters, and no fewer" {
  (street, secret, innocent) = each(
    ("朝阳区建国路88号院花园3单元", "国路88", "公路88"),
    ("朝阳区建国路88号院花园3单元", "花园3", "公园3"),
    ("中央区銀座４丁目", "銀座4", "口座4"),
    ("강남구테헤란로 12길", "란로12", "도로 12"),
    ("บ้านสวนถนนสุขุมวิท 12", "วิท 12", "บาท 12"),
  )
  expect gives_away(street, secret)
  expect not gives_away(street, innocent) and not gives_away(street, "{secret}0")
}

test "a town that ends with its number is no secret at the end of a street" {
  town = each("Dublin 4", "Paris Cedex 15", "London NW3")
  street = "12 Mill Lane{each(" ", ", ", "\n")}{unicode.upper(town)}"
  expect hidden_home(street, "In {town}", town: town) is :on_market(_)
}

test "a road that's named after the town is still secret with its number" {
  expect hidden_home("Villa Rosa Via Roma 12", "Via Roma 12", town: "Roma")
    is :reveals_address(:words)
}

// Streets with a bar wherever an agent might divide them.
const divisible: List<Text> = [
  "12|King|s|Road",
  "7|a|Broad|way",
  "12|M|G|Road",
  "Mühl|straße|5|a",
  "南京|路|12|号",
]

fn divided_any_way(pattern: Str) -> Text {
  var text = ""
  for piece in pattern.split('|') {
    if not text.is_empty() { text.add(each("", " ", "’")) }
    text.add(piece)
  }

  text
}

test "a street is found however it and its mention are divided" {
  pattern = each(divisible)
  street = divided_any_way(pattern)
  expect gives_away(street, "At {divided_any_way(pattern)}, today")
}

test "a postcode is found however it and its mention are divided" {
  pattern = each("CB|7|4|AA", "1012|JS", "104|0061")
  contents = cottage.replace("CB7 4AA", divided_any_way(pattern))
  expect parse(contents.replace("A cottage", "At {divided_any_way(pattern)}."))
    is :reveals_address(:words)
}

test "a number and the road's first word are found with or without its apostrophe" {
  expect gives_away("12 {each("King's", "Kings")} Road", "At 12 {each("King's", "Kings")} Rd")
}

test "a street is found where other words touch it, if that's how they're written" {
  (lead, street, tail) = each(
    ("No", "12 Broadway", ""),
    ("位于", "南京路12号", "的公寓"),
    ("タワー", "銀座4-5-6", "です"),
    ("", "테헤란로 12", "에 있는 집"),
    ("บ้านที่", "ถนนสีลม 12", "ใกล้สวน"),
  )
  expect gives_away(street, "{lead}{street}{tail}")
}

test "other numbers and longer words aren't taken for the street" {
  (street, text) = each(
    ("12 Acre Lane", "A 1.2 acre plot"),
    ("12 Broadway", "Near 112 Broadway"),
    ("Mühlstraße 5", "Mühlstraße 51"),
    ("Flat 2, Mill Lane", "A flat, 2nd floor"),
    ("1 St John's Road", "On the 1st floor"),
    ("12 King's Road", "On Viking's Road"),
    ("12 King's Road", "The Kings Roadhouse"),
  )
  expect not gives_away(street, text)
}

test "the town's name in a street is no secret, however either is divided" {
  town = divided_any_way("King|s|Lynn")
  street = "12 Mill Lane{each(", ", "\n")}{divided_any_way("King|s|Lynn")}"
  expect hidden_home(street, "In {town}", town: town) is :on_market(_)
}

test "a line break in the street hides all that a comma would" {
  street = each("Rose Cottage,Mill Lane", "Flat 2,The Maltings,12 Mill Lane", "12,Broadway")
  line_break = each("\n", "\r\n", "\r", "\u{b}", "\u{c}", "\u{85}", "\u{2028}", "\u{2029}")
  for text in excerpts(street) {
    if gives_away(street, text) { expect gives_away(street.replace(",", line_break), text) }
  }
}

test "only a plain comma makes a part secret by itself, though any comma ends a number" {
  comma = each(",", "，", "、", "،")
  expect gives_away("朝阳区{comma}建国路88号", "位于朝阳区") == (comma == ",")
  expect gives_away("Via Roma 12{comma} Como", "Roma 12")
}

test "a number and road are still found if a line break divides them" {
  expect gives_away("12\nMill Lane", "At 12 Mill Ln")
  expect gives_away("12 Old\nMill 3", "By the Old Mill")
}

test "a number or an ordinary word from the street isn't a mention" {
  street =
    each("Rose Cottage 12 Mill Lane", "Flat 2 12 Mill Lane", "Flat 2\nRose Cottage", "Mill Lane 12")
  text = each("A flat", "A rose", "2 bedrooms", "12 acres", "2 rose beds", "A mill", "A lane")
  expect hidden_home(street, text) is :on_market(_)
}

test "the town's name as a part of the street neither hides nor shows anything" {
  street = each("12 Mill Lane", "Rose Cottage", "Flat 2, 3 Ely Road", "Rose Cottage 7a Broadway")
  town = each("Ely", "St Ives", "Dublin 4", "Gießen")
  part = each(town, unicode.upper(town))
  separator = each(", ", "\n", ",\r\n")
  longer = each("{street}{separator}{part}", "{part}{separator}{street}")
  for text in excerpts(street) + excerpts(town) {
    expect hidden_home(longer, text, town: town) == hidden_home(street, text, town: town)
  }
}

test "a home with just a number in its town is published, unless the two are given together" {
  street = each("12, St Ives", "12\nSt Ives", "Rose Cottage, 12, St Ives", "No12, St Ives, Cambs")
  expect hidden_home(street, "In St Ives, with 12 acres", town: "St Ives") is :on_market(_)
  expect hidden_home(street, "At 12 St Ives", town: "St Ives") is :reveals_address(:words)
}

test "a town that gives away the rest of the street, or all of it, is still held back" {
  (street, town) = each(
    ("Ely", "Ely"),
    ("Ely,\n", "Ely"),
    ("12 St Ives, St Ives", "St Ives"),
    ("12 Mill Lane, Ely", "Ely, Cambs"),
    ("12 Mill Lane, Mill Lane", "Mill Lane"),
    ("Rose Cottage, 12 Mill Lane", "12 Mill Lane"),
  )
  expect hidden_home(street, "", town: town) is :reveals_address(:words)
}

test "a link that gives away a hidden address holds the home back" {
  (street, rest) = each(
    ("12 Mill Lane", "video.example/12-mill-lane"),
    ("12 Mill Lane", "video.example/watch?title=Mill+Lane&t=5"),
    ("12 Mill Lane", "video.example/v/81#mill_lane"),
    ("12 Mill Lane", "video.example/Tour%20of%20Mill%20Lane.mp4"),
    ("12 Mill Lane", "video.example/100%/%ff/Mill%20Lane%"),
    ("12 Mill Lane", "video.example/go?to=%252FMill%2520Lane"),
    ("12 Mill Lane", "video.example/TheMillLaneTour"),
    ("12 Mill Lane", "www.12milllaneely.example"),
    ("12 Mill Lane", "video.example/cb7%204aa"),
    ("12 Broadway", "video.example/100%12-broadway"),
    ("350 5th Avenue", "3505thavenue.example"),
    ("Rose Cottage", "video.example/RoseCottageTour.mp4"),
    ("Mühlstraße 5", "video.example/M%C3%BChlstra%C3%9Fe%205"),
    ("Mühlstraße 5", "video.example/rundgangmuhlstrasse5"),
  )
  expect toured(street, "https://{rest}") == :reveals_address(:tour)
  expect toured(street, "https://{rest}", is_hidden: false) is :on_market(_)
}

test "a hidden number and road are found in a link, however it joins and escapes them" (
  escapes: [Bool; 7],
) {
  for road in roads {
    for gap in ["", "-", "_", "+", "/", "%20"] {
      var rest = ""
      for at, byte in "tour{gap}{road.replace(" ", gap)}{gap}video".bytes {
        rest.add(if byte > 127 or escapes[at % 7] { "%{Int(byte).hex(2)}" } else { "{Char(byte)}" })
      }

      expect toured(road, "https://video.example/{rest}") == :reveals_address(:tour)
    }
  }
}

test "an ordinary link doesn't count as the address" {
  (street, rest) = each(
    ("Flat 2, 12 Mill Lane", "watch?v=Qx7-aB3&t=5"),
    ("Flat 2, 12 Mill Lane", "ely/flat-2027?t=12"),
    ("12 Mill Lane", "windmill-lane"),
    ("12 Mill Lane", "12-millennium-way"),
    ("12 Broadway", "112broadway"),
    ("Mühlstraße 5", "muhlstrasse51"),
    ("Ash, Mill Lane", "dashboard/81"),
  )
  expect toured(street, "https://video.example/{rest}") is :on_market(_)
}
