// Removes all but the picture from a photo. Cameras record where it was taken, and photographers
// put the address in its caption, so either could give a hidden address away.
must only panic explicitly

// Only this module can make one, so no photo is uploaded as it came.
pub type Picture { pub readonly content_type: Text, pub readonly contents: List<u8> }

const jpeg_start: [u8] = [0xff, 0xd8]
const png_start: [u8] = [0x89, 'P', 'N', 'G', '\r', '\n', 0x1a, '\n']

// What agents are told of a file that makes no Picture, after its name or "it".
pub const not_whole: LogLine = "isn't a whole JPEG or PNG file"

// Returns none unless the file is a whole JPEG or PNG.
pub fn without_metadata(file: [u8]) -> Picture? {
  if file.starts_with(png_start) {
    Picture { content_type: "image/png", contents: try clean_png(file) }
  } else if file.starts_with(jpeg_start) {
    Picture { content_type: "image/jpeg", contents: try clean_jpeg(file) }
  } else {
    none
  }
}

const drawing_chunks: List<Text> = [
  "IHDR", "PLTE", "IDAT", "IEND", "tRNS", "gAMA", "cHRM", "sRGB", "iCCP", "cICP", "sBIT", "pHYs",
]

// A chunk is the size of its data, its kind, its data and a checksum.
fn clean_png(file: [u8]) -> List<u8>? {
  var clean = copy png_start, rest = try file.strip_prefix(png_start)
  loop {
    chunk = try rest.slice(0, Int(try rest.be32(0)) + 12)
    kind = try chunk.slice(4, 8)
    if drawing_chunks.any(name => name.bytes == kind) { clean.extend(chunk) }
    if kind == "IEND".bytes { return clean }
    rest = try rest.slice(chunk.size, rest.size)
  }
}

const end_of_image: u8 = 0xd9
const start_of_scan: u8 = 0xda
const exif_marker: u8 = 0xe1
const exif_start: [u8] = ['E', 'x', 'i', 'f', 0, 0]
const orientation_tag: u16 = 0x0112

// A segment is 0xff, its marker, its size and its data. Anything after the image is dropped too,
// since phones put further pictures there, each with its own metadata.
fn clean_jpeg(file: [u8]) -> List<u8>? {
  var clean = copy jpeg_start, rest = try file.strip_prefix(jpeg_start)
  loop {
    while rest is [0xff, 0xff, ..] { rest = rest[1..] }  // This is padding.
    [0xff, marker, ..] = rest else return none
    if marker == end_of_image { return clean + [0xff, end_of_image] }

    segment = try rest.slice(0, Int(try rest.be16(2)) + 2)
    content = try segment.slice(4, segment.size)
    rest = try rest.slice(segment.size, rest.size)
    if is_needed_to_draw(marker, content) {
      clean.extend(segment)
    } else if marker == exif_marker and orientation(content) is some(turn) {
      clean.extend(orientation_segment(turn))
    } else if bare_header(marker, content) is some(header) {
      clean.extend(header)
    }

    if marker == start_of_scan {
      size = try scan_size(rest)
      clean.extend(try rest.slice(0, size))
      rest = try rest.slice(size, rest.size)
    }
  }
}

fn is_needed_to_draw(marker: u8, content: [u8]) -> Bool {
  match marker {
    0xe2 => content.starts_with("ICC_PROFILE")
    0xe0 | 0xe1 | 0xe3..=0xfe => false  // These are other programs' data, and comments.
    else => true
  }
}

// JFIF's and Adobe's headers say how to read the colors, in their first twelve bytes. JFIF's goes
// on with a thumbnail, which is left with no width or height.
fn bare_header(marker: u8, content: [u8]) -> List<u8>? {
  fields = try content.slice(0, 12)
  match marker {
    0xe0 if fields.starts_with("JFIF") => concat([[0xff, marker, 0, 16], fields, [0, 0]])
    0xee if fields.starts_with("Adobe") => concat([[0xff, marker, 0, 14], fields])
    else => none
  }
}

// The compressed pixels run up to the next marker that isn't an escape or a restart.
fn scan_size(rest: [u8]) -> Size? {
  for at in 1..rest.size {
    if rest[at - 1] == 0xff and rest[at] is not 0 | 0xd0..=0xd7 { return at - 1 }
  }

  none
}

// Returns which way up the camera was held. Without it, a portal would show the photo on its side.
fn orientation(content: [u8]) -> u16? {
  tiff = try content.strip_prefix(exif_start)
  table_at = Int(try if tiff.starts_with("MM") { tiff.be32(4) } else { tiff.le32(4) })
  for index in 0..Int(try tiff_number(tiff, table_at)) {
    entry_at = table_at + 2 + 12 * index
    if (try tiff_number(tiff, entry_at)) == orientation_tag {
      return tiff_number(tiff, entry_at + 8)
    }
  }

  none
}

fn tiff_number(tiff: [u8], at: Int) -> u16? {
  if tiff.starts_with("MM") { tiff.be16(at) } else { tiff.le16(at) }
}

// Returns an Exif segment whose table has just the one entry.
fn orientation_segment(turn: u16) -> List<u8> {
  var segment: List<u8> = [0xff, exif_marker, 0, 34]
  segment.extend(exif_start)
  segment.extend(['M', 'M', 0, 42, 0, 0, 0, 8])
  for number in [1, orientation_tag, 3, 0, 1, turn, 0, 0, 0] { segment.put_be16(number) }
  segment
}
