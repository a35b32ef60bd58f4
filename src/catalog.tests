import file_details
import io
import system { FakeDisk, FileTime }

with Fs, Disk, FileInfo, FileControl = FakeDisk.new()

fn save_listing(id: Str, price: Int = 100, photo: Str = "a.jpg") {
  contents = """
    \{"status": "for_sale", "title": "A house", "price": {price}, "photos": ["{photo}"],
     "address": \{"street": "1 High Street", "town": "Ely", "is_hidden": false\}\}
    """
  io.save("agency/listings/{id}.json", contents)
}

fn with_one_home() -> Catalog {
  io.make_folders("agency/listings")
  io.make_folders("agency/photos")
  io.save("agency/photos/a.jpg", "first")
  save_listing("a")
  Catalog.open("agency")
}

fn Catalog.only_offer(self) -> Offer {
  [Home { source: :offered(offer), .. }] = @homes else panic("there should be one offer")
  offer
}

test "rapid edits settle two seconds after the last" {
  var catalog = with_one_home()
  expect catalog.homes[0].is_settled
  for second in 1..=5 {
    save_listing("a", 100 + second)
    catalog.scan(1s * second)
    expect not catalog.homes[0].is_settled
  }

  catalog.scan(6s)
  expect not catalog.homes[0].is_settled
  catalog.scan(7s)
  expect catalog.homes[0].is_settled and catalog.only_offer().details.price == 105
}

test "edits that never stop still settle every half minute" {
  var catalog = with_one_home()
  for second in 1..=62 {
    save_listing("a", 100 + second)
    catalog.scan(1s * second)
    expect catalog.homes[0].is_settled == (second is 31 | 62)
  }
}

test "a photo that's replaced gets a new id" {
  var catalog = with_one_home()
  first = catalog.only_offer().photos[0].id
  io.save("agency/photos/a.jpg", "the second")
  for second in 1..=10 { catalog.scan(1s * second) }
  expect catalog.only_offer().photos[0].id != first
}

fn set_time(path: Path, seconds: Int) {
  time = FileTime { seconds, subsecond_nanos: 0 }
  file_details.set_times(path, time, time)
}

test "a photo's id follows its time and its name, as well as its size" {
  _ = with_one_home()
  io.save("agency/photos/b.jpg", "other")
  for name in ["a.jpg", "b.jpg"] { set_time("agency/photos/{name}", 1) }
  first = find_photo("agency", "a.jpg")
  expect find_photo("agency", "b.jpg").id != first.id

  set_time("agency/photos/a.jpg", 2)
  expect find_photo("agency", "a.jpg").id != first.id
}

test "a second save is noticed even if it leaves the file's size and time as they were" {
  var catalog = with_one_home()
  contents = io.read_text("agency/listings/a.json")
  for second, price in [101, 102] {
    io.open_to_write("agency/listings/a.json").write_at(0, contents.replace("100", "{price}"))
    set_time("agency/listings/a.json", 1)
    catalog.scan(1s * second)
    expect catalog.only_offer().details.price == price
  }
}

test "a photo that's replaced isn't read under its old id" {
  photo = with_one_home().only_offer().photos[0]
  expect read_photo("agency", photo) == "first".bytes
  io.save("agency/photos/a.jpg", "the second")
  expect read_photo("agency", photo) fails io.Error { reason: :changed, .. }
}

test "a listing can't be read until its photos are there, inside photos/" {
  var catalog = with_one_home()
  save_listing("a", photo: each("missing.jpg", "../listings/a.json", "/etc/passwd", ""))
  catalog.scan(1s)
  expect catalog.homes[0].source is :unavailable(:unreadable(_))
}

test "a file has to stay away before its home is dropped" {
  var catalog = with_one_home()
  io.remove("agency/listings/a.json")
  catalog.scan(1s)
  expect catalog.homes == [
    Home { id: "a", source: :unavailable(:removed), essentials: nothing_read, is_settled: false },
  ]
  catalog.scan(3s)
  expect catalog.homes.is_empty()
}

test "a sold home stays sold if its file is then damaged" {
  var catalog = with_one_home()
  for contents in [`{"status": "sold"}`, `{"status": "sol`] {
    io.save("agency/listings/a.json", contents)
    catalog.scan(1s)
    expect catalog.homes[0].source == :unavailable(:off_market(:sold))
  }
}

test "a new listing is found, and an editor's files are ignored" {
  var catalog = with_one_home()
  save_listing("b", 200)
  for name in [".b.json", "b.json~"] { io.save("agency/listings/{name}", "") }
  catalog.scan(1s)
  expect catalog.homes.map(home => home.id) == ["b", "a"]
}

test "homes that tie are ranked by their names, less the ending" {
  var catalog = with_one_home()
  for id in ["a-2", "B"] { save_listing(id) }
  catalog.scan(1s)
  expect catalog.homes.map(home => home.id) == ["B", "a", "a-2"]
}

test "a missing folder isn't taken for an empty one" {
  var catalog = with_one_home()
  io.rename("agency/listings", "agency/elsewhere")
  expect catalog.scan(1s) fails io.Error { reason: :missing, .. }
  expect catalog.homes.size == 1
}
