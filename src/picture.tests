import ./samples { jpeg, jpeg_segment }

fn cleaned(file: [u8]) -> List<u8>? { without_metadata(file)?.contents }

fn png(chunks: [(Str, Str)]) -> List<u8> {
  var file = copy png_start
  for (kind, content) in chunks {
    file.put_be32(u32(content.size))
    file.extend("{kind}{content}CRC!")
  }

  file
}

// An Exif segment in little-endian order, with a pointer to a position and then an orientation.
fn camera_exif() -> List<u8> {
  var content = concat([exif_start, "II"])
  for number in [42, 8, 0, 2, 0x8825, 4, 1, 0, 38, 0, 0x0112, 3, 1, 0, 6, 0, 0, 0] {
    content.put_le16(u16(number))
  }

  jpeg_segment(0xe1, concat([content, "52.399 N 0.262 E"]))
}

test "padding before a caption doesn't hide it" {
  expect cleaned(jpeg("pixels", concat([[0xff, 0xff], jpeg_segment(0xfe, "12 Mill Lane")])))
    == jpeg("pixels")
}

test "a JPEG loses its captions, its comments and whatever follows it" {
  caption = jpeg_segment(each(0xe0, 0xe1, 0xe2, 0xed, 0xee, 0xfe), "12 Mill Lane")
  expect cleaned(concat([jpeg("pixels", caption), "12 Mill Lane"])) == jpeg("pixels")
  expect cleaned(jpeg(concat(["pixels", caption]))) == jpeg("pixels")
}

test "a JPEG keeps its tables, its colors and all of its pixels" {
  needed = jpeg_segment(0xe2, "ICC_PROFILE...") + jpeg_segment(0xdb, "a table")
  file = jpeg(concat([[1, 0xff, 0, 2, 0xff, 0xd3, 3], jpeg_segment(0xda, "scan"), "more"]), needed)
  expect cleaned(file) == file
}

test "a JPEG loses its position, but stays the right way up" {
  upright = jpeg("pixels", orientation_segment(6))
  expect cleaned(jpeg("pixels", camera_exif())) == upright
  expect cleaned(upright) == upright
}

// Its name, version, unit and densities. The width, height and pixels of a thumbnail follow.
fn jfif_header() -> List<u8> { concat(["JFIF", [0, 1, 2, 1, 0, 72, 0, 72]]) }

test "a JPEG loses the thumbnail in its header" {
  header = jpeg_segment(0xe0, concat([jfif_header(), [2, 2], "12 Mill Lane"]))
  expect cleaned(jpeg("pixels", header))
    == jpeg("pixels", jpeg_segment(0xe0, jfif_header() + [0, 0]))
}

test "a header that's kept carries nothing but its own fields" (extra: List<u8>) {
  (marker, fields) = each<(u8, List<u8>)>(
    (0xe0, jfif_header() + [0, 0]),
    (0xee, concat(["Adobe", [0, 100, 0, 0, 0, 0, 1]])),
  )
  expect cleaned(jpeg("pixels", jpeg_segment(marker, fields + extra.first_items(60_000))))
    == jpeg("pixels", jpeg_segment(marker, fields))
}

test "a PNG loses its texts" {
  caption = (each("tEXt", "iTXt", "zTXt", "eXIf"), "12 Mill Lane")
  expect cleaned(png([("IHDR", "size"), caption, ("IDAT", "pixels"), ("IEND", "")]))
    == png([("IHDR", "size"), ("IDAT", "pixels"), ("IEND", "")])
}

test "a photo that's only partly copied is refused" {
  file = each(jpeg("pixels", camera_exif()), png([("IDAT", "pixels"), ("IEND", "")]))
  for size in 0..file.size { expect without_metadata(file[..size]) is none }
}

test "a damaged photo is refused, or has nothing more to remove" (position: u8, byte: u8) {
  var file = jpeg("pixels", camera_exif())
  file[Int(position) % file.size] = byte
  if cleaned(file) is some(clean) { expect cleaned(clean) == clean }
}
