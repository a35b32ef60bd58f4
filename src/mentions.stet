// Searches a text or a link for the phrases that would give a hidden address away.
part of listing

fn Address.is_mentioned_in(self, text: Str) -> Bool {
  said = words(text)
  spaced = " {said.join(" ")} "
  said_pieces = pieces(said)
  @telling_phrases().any(phrase => {
    if needs_its_spaces(phrase) {
      spaced.contains(" {phrase.join(" ")} ")
    } else {
      is_spelled_in(said_pieces, spelling(phrase))
    }
  })
}

// A link can't have spaces, so it escapes them or runs its words together.
fn Address.is_mentioned_in_link(self, link: Str) -> Bool {
  text = unescaped(link)
  divided = spaced_where(text, (a, b) => unicode.is_lower(a) and unicode.is_upper(b))
  if @is_mentioned_in(link) or @is_mentioned_in(text) or @is_mentioned_in(divided) { return true }

  letters =
    pieces(words(spaced_where(text, (a, b) => unicode.is_letter(a) or unicode.is_letter(b))))
  @telling_phrases().any(phrase => {
    // Its numbers may be joined too, as "350 5th Avenue" is in "3505thavenue".
    is_unmistakable(phrase)
      and (is_spelled_in(letters, spelling(phrase))
        or is_spelled_in(letters, spelling([phrase.join("")])))
  })
}

// Decodes each %XX, however many times over it was escaped.
fn unescaped(link: Str) -> Text {
  var decoded = List<u8>()
  for byte in link.bytes {
    decoded.push(byte)
    while decoded.size >= 3 and decoded.last_items(3).percent_decode() is some([meant]) {
      decoded.truncate(decoded.size - 3)
      decoded.push(meant)
    }
  }

  decoded.utf8_lossy()
}

fn spaced_where(text: Str, is_gap: fn(Char, Char) -> Bool) -> Text {
  var spaced = "", previous: Char = ' '
  for c in text.chars {
    if is_gap(previous, c) { spaced.push(' ') }
    spaced.push_char(c)
    previous = c
  }

  spaced
}

// Whether the phrase is telling even inside a longer word. "12 Mill Lane" is, but "12 Mill" may be
// the start of "12 Millennium", and "Mill Lane" the end of "Windmill Lane".
fn is_unmistakable(phrase: [Text]) -> Bool {
  joined = phrase.join("")
  has_digit(joined)
    and (joined.char_list().count(c => unicode.is_letter(c)) >= 5 or has_unspaced_letter(joined))
}

// Run together, a phrase with few letters may be another word, as "1 St" would be "1st".
fn needs_its_spaces(phrase: [Text]) -> Bool {
  letters = phrase.join("").char_list().filter(c => unicode.is_letter(c))
  letters.size < 3 and not letters.any(c => is_unspaced_letter(c))
}

// Whether some of the pieces, one after another, make up exactly this spelling.
fn is_spelled_in(all: [Text], wanted: Str) -> Bool {
  for start in 0..all.size {
    var rest = wanted
    for piece in all[start..] {
      rest = rest.strip_prefix(piece) else break
      if rest.is_empty() { return true }
    }
  }

  false
}

// Splits a text into words, whatever its case, accents, spacing and punctuation.
fn words(text: Str) -> List<Text> {
  folded = text_search.fold(unicode.fold_full(unicode.nfkc(text)))
  unicode
    .split_where(folded, c => not unicode.is_letter(c) and not unicode.is_digit(c))
    .filter(word => not word.is_empty())
    .map(word => "{word}")
}

// It's the same however the words are divided, except between two digits.
fn spelling(all: [Text]) -> Text { pieces(all).join("") }

// Splits words wherever else a mention may begin or end: before a number, and at each letter of a
// script whose words run together. A number gets a # in front, so that 1 and 2 don't make 12.
fn pieces(all: [Text]) -> List<Text> {
  var marked = ""
  for word in all {
    var is_in_number = false
    for c in word.chars {
      if unicode.is_digit(c) and not is_in_number { marked.add(" #") }
      is_in_number = unicode.is_digit(c)
      if is_unspaced_letter(c) { marked.add(" {c} ") } else { marked.push_char(c) }
    }

    marked.push(' ')
  }

  marked.words().map(piece => "{piece}")
}

fn is_unspaced_letter(c: Char) -> Bool {
  unicode.is_letter(c)
    and unicode.script(c) is :han | :hiragana | :katakana | :hangul | :thai | :lao | :khmer
      | :myanmar
}

fn has_unspaced_letter(text: Str) -> Bool { text.char_list().any(c => is_unspaced_letter(c)) }
fn has_digit(text: Str) -> Bool { text.char_list().any(c => unicode.is_digit(c)) }

fn is_number(word: Str) -> Bool {
  word.decode_char(0) is some((first, _)) and unicode.is_digit(first)
}
