// Reads the file that an agent edits. A hidden address goes no further than this module, so the
// rest of the program has no way to send one.
import json { Json }
import text_search
import unicode

pub table Status | is_on_market: Bool {
  draft          | false
  for_sale       | true
  under_offer    | true
  sold           | false
  withdrawn      | false
}

pub Status is Json

// The only statuses that an advert can have.
pub type Advertised = Status where it is :for_sale | :under_offer

pub type Price = Int where it > 0
pub type Bedrooms = Int where it >= 0
type Filled = Text where not it.is_blank(), "can't be blank"

type Link = Text
  where is_link(it), "must be an https:// link with no spaces, line breaks or control characters"

fn is_link(text: Str) -> Bool {
  rest = text.strip_prefix("https://") else return false
  not rest.is_empty()
    and not rest.char_list().any(c => c.is_space() or unicode.category(c) is :control)
}

// `is_hidden` has no default, so an address is never shown just because the field was forgotten.
data Address is Json { street: Filled, town: Filled, postcode: Text? = none, is_hidden: Bool }

data ListingFile is Json {
  status: Advertised,
  title: Filled,
  description: Text = "",
  price: Price,
  bedrooms: Bedrooms? = none,
  address: Address,
  photos: List<Text> = [],
  priority: Int = 0,
  tour: Link? = none,
}

data StatusOnly is Json { status: Status }
data HidingOnly is Json { address: Hiding }
data Hiding { is_hidden: Bool }

// What can be read of the two fields that say whether an advert may stay up.
pub data Essentials { has_status: Bool, is_hidden: Bool? }

pub fn Essentials.are_readable(self) -> Bool { @has_status and @is_hidden is not none }

// All that a portal may be told about a home, apart from its photos.
pub data Details {
  status: Advertised,
  title: Text,
  description: Text,
  price: Price,
  bedrooms: Bedrooms?,
  street: Text?,
  town: Text,
  postcode: Text?,
  tour: Text?,
}

pub Details is Json

pub data Listing { details: Details, priority: Int, photo_names: List<Text> }

// The part of a listing that mentions its hidden address.
pub type Giveaway = words | tour

pub type Reading =
  | on_market(Listing)
  | off_market(Status)
  | reveals_address(Giveaway)
  | unreadable(Text)

pub fn parse(contents: Str) -> Reading {
  // A sale counts even if something else in the file is wrong, or it has a byte order mark.
  claim every said: StatusOnly {
    if json.means(json.unmarked(contents), said) and said.status is :draft | :sold | :withdrawn {
      result == :off_market(said.status)
    }
  }

  claim if result is :off_market(status) {
    status is :draft | :sold | :withdrawn
      and json.means(json.unmarked(contents), StatusOnly { status })
  }

  // Any other valid listing is judged by its words.
  claim if json.decode_strict<ListingFile>(contents) returns file {
    result is :off_market(_) or result == for_portals(file)
  }

  if status_in(contents) is some(status) and not status.is_on_market { return :off_market(status) }

  file = json.decode_strict<ListingFile>(contents) catch e { return :unreadable("{e}") }
  for_portals(file)
}

// Each field is read by itself, whatever else is wrong with the listing.
pub fn essentials(contents: Str) -> Essentials {
  claim result.has_status == any said: StatusOnly { json.means(json.unmarked(contents), said) }
  claim every is_hidden: Bool {
    (result.is_hidden == is_hidden)
      == json.means(json.unmarked(contents), HidingOnly { address: Hiding { is_hidden } })
  }

  Essentials { has_status: status_in(contents) is not none, is_hidden: is_hidden_in(contents) }
}

fn is_hidden_in(contents: Str) -> Bool? {
  only = json.decode<HidingOnly>(contents) catch _ { return none }
  only.address.is_hidden
}

// Unlike `try_decode`, `decode` skips a byte order mark, as `decode_strict` does.
fn status_in(contents: Str) -> Status? {
  only = json.decode<StatusOnly>(contents) catch _ { return none }
  only.status
}

fn for_portals(file: ListingFile) -> Reading {
  // A hidden address is left out, and none of the texts that are sent mentions it.
  claim if result is :on_market(listing) and file.address.is_hidden {
    listing.details.street is none
      and listing.details.postcode is none
      and not file.address.is_mentioned_in(listing.details.title)
      and not file.address.is_mentioned_in(listing.details.description)
      and not file.address.is_mentioned_in(listing.details.town)
      and not (listing.details.tour is some(link) and file.address.is_mentioned_in_link(link))
  }

  claim if not file.address.is_hidden {
    result is :on_market(listing) and listing.details.street == file.address.street
  }

  // A mention isn't taken for a typing mistake, which would leave the home live. Nothing else here
  // holds a home back.
  claim if file.address.is_hidden
      and (file.address.is_mentioned_in(file.title)
        or file.address.is_mentioned_in(file.description)
        or file.address.is_mentioned_in(file.address.town)) {
    result is :reveals_address(:words)
  } else if file.address.is_hidden
      and file.tour is some(link)
      and file.address.is_mentioned_in_link(link) {
    result is :reveals_address(:tour)
  } else {
    result is :on_market(listing)
      and listing.priority == file.priority
      and listing.details.status == file.status
      and listing.details.title == file.title
      and listing.details.description == file.description
      and listing.details.price == file.price
      and listing.details.bedrooms == file.bedrooms
      and listing.details.town == file.address.town
      and listing.details.tour == file.tour
      and (file.address.is_hidden or listing.details.postcode == file.address.postcode)
  }

  address = file.address
  is_mentioned = address.is_mentioned_in(file.title)
    or address.is_mentioned_in(file.description)
    or address.is_mentioned_in(address.town)
  if address.is_hidden and is_mentioned { return :reveals_address(:words) }
  if address.is_hidden and file.tour is some(link) and address.is_mentioned_in_link(link) {
    return :reveals_address(:tour)
  }

  details = Details {
    status: file.status,
    title: file.title,
    description: file.description,
    price: file.price,
    bedrooms: file.bedrooms,
    street: if address.is_hidden { none } else { address.street },
    town: address.town,
    postcode: if address.is_hidden { none } else { address.postcode },
    tour: file.tour,
  }

  :on_market(Listing { details, priority: file.priority, photo_names: Set.of(file.photos).keys() })
}

fn Address.is_mentioned_in(self, text: Str) -> Bool {
  said = words(text)
  spaced = " {said.join(" ")} "
  said_pieces = pieces(said)
  @telling_phrases().any(phrase => {
    if needs_its_spaces(phrase) {
      spaced.contains(" {phrase.join(" ")} ")
    } else {
      is_spelled_in(said_pieces, spelling(phrase))
    }
  })
}

// A link can't have spaces, so it escapes them or runs its words together.
fn Address.is_mentioned_in_link(self, link: Str) -> Bool {
  text = unescaped(link)
  divided = spaced_where(text, (a, b) => unicode.is_lower(a) and unicode.is_upper(b))
  if @is_mentioned_in(link) or @is_mentioned_in(text) or @is_mentioned_in(divided) { return true }

  letters =
    pieces(words(spaced_where(text, (a, b) => unicode.is_letter(a) or unicode.is_letter(b))))
  @telling_phrases().any(phrase => {
    // Its numbers may be joined too, as "350 5th Avenue" is in "3505thavenue".
    is_unmistakable(phrase)
      and (is_spelled_in(letters, spelling(phrase))
        or is_spelled_in(letters, spelling([phrase.join("")])))
  })
}

// Decodes each %XX, however many times over it was escaped.
fn unescaped(link: Str) -> Text {
  var decoded = List<u8>()
  for byte in link.bytes {
    decoded.push(byte)
    while decoded.size >= 3 and decoded.last_items(3).percent_decode() is some([meant]) {
      decoded.truncate(decoded.size - 3)
      decoded.push(meant)
    }
  }

  decoded.utf8_lossy()
}

fn spaced_where(text: Str, is_gap: fn(Char, Char) -> Bool) -> Text {
  var spaced = "", previous: Char = ' '
  for c in text.chars {
    if is_gap(previous, c) { spaced.push(' ') }
    spaced.push_char(c)
    previous = c
  }

  spaced
}

// Whether the phrase is telling even inside a longer word. "12 Mill Lane" is, but "12 Mill" may be
// the start of "12 Millennium", and "Mill Lane" the end of "Windmill Lane".
fn is_unmistakable(phrase: [Text]) -> Bool {
  joined = phrase.join("")
  has_digit(joined)
    and (joined.char_list().count(c => unicode.is_letter(c)) >= 5 or has_unspaced_letter(joined))
}

// Run together, a phrase with few letters may be another word, as "1 St" would be "1st".
fn needs_its_spaces(phrase: [Text]) -> Bool {
  letters = phrase.join("").char_list().filter(c => unicode.is_letter(c))
  letters.size < 3 and not letters.any(c => is_unspaced_letter(c))
}

// Whether some of the pieces, one after another, make up exactly this spelling.
fn is_spelled_in(all: [Text], wanted: Str) -> Bool {
  for start in 0..all.size {
    var rest = wanted
    for piece in all[start..] {
      rest = rest.strip_prefix(piece) else break
      if rest.is_empty() { return true }
    }
  }

  false
}

// Returns the runs of words that would give the address away. For "Flat 2, 12 Mill Lane" they
// include "flat 2", "mill lane" and "12 mill", but not "flat", which any advert may say.
fn Address.telling_phrases(self) -> List<List<Text>> {
  town = spelling(words(@town))
  parts = @street_parts([','])
  var phrases = @roads_before_numbers()
  for position, part in parts {
    if spelling(part) != town { phrases.append(phrases_in(part)) }

    // A number and a road are secret even if they're given as the town, and so is a house number
    // together with the town that follows it.
    for rest in from_each_number(part) {
      if rest.any(word => not is_number(word)) { phrases.append(phrases_in(rest)) }
      if parts.get(position + 1) is some(next) and spelling(next) == town {
        phrases.push(rest + next)
      }
    }
  }

  // A line break may also fall in the middle of a part.
  public = parts.filter(part => spelling(part) == town).flat_map(part => phrases_in(part))
  for part in @street.split(',') {
    phrases.append(phrases_in(words(part)).filter(phrase => not public.has(phrase)))
  }

  // The whole street is secret even if it's just the town's name.
  phrases.push(words(@street))
  if @postcode is some(postcode) {
    phrases.push(words(postcode))

    // It may have been typed without the space that others put in it.
    joined = words(postcode).join("")
    for (at, _) in unicode.char_indices(joined) {
      phrases.push(words("{joined[..at]} {joined[at..]}"))
    }
  }

  phrases.filter(phrase => not phrase.is_empty())
}

fn Address.street_parts(self, commas: [Char]) -> List<List<Text>> {
  unicode
    .split_where(@street, c => commas.has(c) or is_line_break(c))
    .map(part => words(part))
    .filter(part => not part.is_empty())
}

// A street doesn't show where its road's name starts. So this returns the numbers that may follow a
// road, each with what comes just before it.
fn Address.roads_before_numbers(self) -> List<List<Text>> {
  town = spelling(words(@town))
  var phrases = List<List<Text>>(), run = List<Text>()
  for part in @street_parts([',', '，', '、', '،']) {
    // A comma may come between a road and its number, as in "Via Roma, 12".
    if not is_number(part[0]) { run.clear() }
    run.extend(part)
    if spelling(part) == town { continue }

    endings = numbered_endings(run)
    if not endings.any(ending => spelling(ending) == town) { phrases.append(endings) }
    phrases.append(numbers_in_unspaced_script(run))
  }

  phrases
}

// For "Via Roma 12", returns "roma 12", and also "via roma 12", which a text may run together. The
// same goes for "12-14" and "12/A". Returns nothing unless the words end with a number.
fn numbered_endings(all: [Text]) -> List<List<Text>> {
  last_name = all.find_last_where(word => not is_number(word) and word.char_count() > 1) else 0
  var endings = List<List<Text>>()
  for name in last_name..all.size {
    if is_number(all[name]) or has_unspaced_letter(all[name]) { continue }

    // The number is the next word, or is joined to this one.
    end = if all.get(name + 1) is some(next) and is_number(next) { name + 1 } else { name }
    if not has_digit(all[end]) { continue }
    for start in 0..=name { endings.push(all[start..=end]) }
  }

  endings
}

// Returns each such number with the two characters before it, as "国路88" for "建国路88号".
fn numbers_in_unspaced_script(all: [Text]) -> List<List<Text>> {
  split = pieces(all)
  var found = List<List<Text>>()
  for at in 2..split.size {
    phrase = split[at - 2..=at].join("")
    if has_digit(split[at]) and has_unspaced_letter(phrase) { found.push(words(phrase)) }
  }

  found
}

// Returns the runs of words that would give away one part of a street.
fn phrases_in(all: [Text]) -> List<List<Text>> {
  var phrases = List<List<Text>>()
  name = all.filter(word => not is_number(word))
  if name.size >= 1 { phrases.push(all) }
  if name.size >= 2 { phrases.push(name) }
  if all.size >= 3 and is_number(all[0]) {
    phrases.push(all[..2])
    phrases.push(all[..3])  // The road's first word counts as two if it's like "King's".
    phrases.push(all[1..])
  }

  phrases
}

// Returns each number with the words after it, even a number that's joined on, as in "No12".
fn from_each_number(all: [Text]) -> List<List<Text>> {
  var runs = List<List<Text>>()
  for position, word in all {
    var is_in_number = false
    for (at, c) in unicode.char_indices(word) {
      if unicode.is_digit(c) and not is_in_number {
        var run: List<Text> = [word[at..]]
        run.extend(all[position + 1..])
        runs.push(run)
      }

      is_in_number = unicode.is_digit(c)
    }
  }

  runs
}

fn is_line_break(c: Char) -> Bool { c is '\n'..='\r' | '\u{85}' | '\u{2028}' | '\u{2029}' }

// Splits a text into words, whatever its case, accents, spacing and punctuation.
fn words(text: Str) -> List<Text> {
  folded = text_search.fold(unicode.fold_full(unicode.nfkc(text)))
  unicode
    .split_where(folded, c => not unicode.is_letter(c) and not unicode.is_digit(c))
    .filter(word => not word.is_empty())
    .map(word => "{word}")
}

// It's the same however the words are divided, except between two digits.
fn spelling(all: [Text]) -> Text { pieces(all).join("") }

// Splits words wherever else a mention may begin or end: before a number, and at each letter of a
// script whose words run together. A number gets a # in front, so that 1 and 2 don't make 12.
fn pieces(all: [Text]) -> List<Text> {
  var marked = ""
  for word in all {
    var is_in_number = false
    for c in word.chars {
      if unicode.is_digit(c) and not is_in_number { marked.add(" #") }
      is_in_number = unicode.is_digit(c)
      if is_unspaced_letter(c) { marked.add(" {c} ") } else { marked.push_char(c) }
    }

    marked.push(' ')
  }

  marked.words().map(piece => "{piece}")
}

fn is_unspaced_letter(c: Char) -> Bool {
  unicode.is_letter(c)
    and unicode.script(c) is :han | :hiragana | :katakana | :hangul | :thai | :lao | :khmer
      | :myanmar
}

fn has_unspaced_letter(text: Str) -> Bool { text.char_list().any(c => is_unspaced_letter(c)) }
fn has_digit(text: Str) -> Bool { text.char_list().any(c => unicode.is_digit(c)) }

fn is_number(word: Str) -> Bool {
  word.decode_char(0) is some((first, _)) and unicode.is_digit(first)
}
