// Which phrases would give a hidden address away. The numbers here are those of the list in
// README.md, under "Mentions".
part of listing

// A run of words, as `words` gives them.
type Phrase = List<Text>

// For "Flat 2, 12 Mill Lane" these include "flat 2", "mill lane" and "12 mill", but not "flat",
// which any advert may say.
fn Address.telling_phrases(self) -> List<Phrase> {
  town = Town { spelled: spelling(words(@town)) }
  parts = @street_parts(:usual)
  numbered = with_numbers_rejoined(@street_parts(:at_any_comma), town)

  var phrases: List<Phrase> = [words(@street)]  // 1. The whole street, even if it's just the town.
  phrases.append(postcode_phrases(@postcode else ""))
  phrases.append(part_phrases(parts, town))
  phrases.append(phrases_across_lines(@street_parts(:across_lines), parts, town))
  phrases.append(numbers_before_roads(parts))
  phrases.append(numbers_before_town(parts, town))
  phrases.append(numbered.flat_map(run => road_before_number(run, town)))
  phrases.append(numbered.flat_map(run => numbers_in_unspaced_script(run)))
  phrases.retain(phrase => not phrase.is_empty())
  phrases
}

// Every advert names its town, so several rules let that off.
type Town { spelled: Text }

fn Town.is_named_by(self, phrase: [Text]) -> Bool { spelling(phrase) == @spelled }

// The ways to divide a street into parts.
type Division =
  // At plain commas and line breaks.
  | usual
  // At plain commas alone, since a line break may also fall in the middle of a part.
  | across_lines
  // At Chinese and Arabic commas too, but only to find where a number ends. The other rules make
  // each part secret by itself, so with these commas they'd hold back a home for naming just its
  // district, such as the "朝阳区" of "朝阳区，建国路88号".
  | at_any_comma

fn Division.falls_at(self, c: Char) -> Bool {
  match self {
    :usual => c == ',' or is_line_break(c)
    :across_lines => c == ','
    :at_any_comma => c is ',' | '，' | '、' | '،' or is_line_break(c)
  }
}

fn is_line_break(c: Char) -> Bool { c is '\n'..='\r' | '\u{85}' | '\u{2028}' | '\u{2029}' }

fn Address.street_parts(self, division: Division) -> List<Phrase> {
  unicode
    .split_where(@street, c => division.falls_at(c))
    .map(part => words(part))
    .filter(part => not part.is_empty())
}

// 2. The postcode, with a gap anywhere, since it may have been typed without the usual one.
fn postcode_phrases(postcode: Str) -> List<Phrase> {
  var phrases: List<Phrase> = [words(postcode)]
  joined = phrases[0].join("")
  for (at, _) in unicode.char_indices(joined) {
    phrases.push(words("{joined[..at]} {joined[at..]}"))
  }

  phrases
}

// 3. Each part of the street, unless it's just the town.
fn part_phrases(parts: [Phrase], town: Town) -> List<Phrase> {
  parts.filter(part => not town.is_named_by(part)).flat_map(part => phrases_in(part))
}

// 4. The same for the parts that run across line breaks. A town that's a usual part stays public.
fn phrases_across_lines(long_parts: [Phrase], parts: [Phrase], town: Town) -> List<Phrase> {
  public = parts.filter(part => town.is_named_by(part)).flat_map(part => phrases_in(part))
  long_parts.flat_map(part => phrases_in(part)).filter(phrase => not public.has(phrase))
}

// 5. A number that's followed by words starts a part of its own, even if they're given as the town.
fn numbers_before_roads(parts: [Phrase]) -> List<Phrase> {
  parts
    .flat_map(part => from_each_number(part))
    .filter(rest => rest.any(word => not is_number(word)))
    .flat_map(rest => phrases_in(rest))
}

// 6. A number, and any words after it, together with the town that's the next part.
fn numbers_before_town(parts: [Phrase], town: Town) -> List<Phrase> {
  var phrases = List<Phrase>()
  for at in 1..parts.size {
    if not town.is_named_by(parts[at]) { continue }
    for rest in from_each_number(parts[at - 1]) { phrases.push(rest + parts[at]) }
  }

  phrases
}

// 7. A number that ends a part, with the word before it, unless the two are just the town.
fn road_before_number(run: [Text], town: Town) -> List<Phrase> {
  endings = numbered_endings(run)
  if endings.any(ending => town.is_named_by(ending)) { [] } else { endings }
}

// 8. In a script without spaces, each number with the two characters before it, as "国路88" for
// "建国路88号".
fn numbers_in_unspaced_script(all: [Text]) -> List<Phrase> {
  split = pieces(all)
  var found = List<Phrase>()
  for at in 2..split.size {
    phrase = split[at - 2..=at].join("")
    if has_digit(split[at]) and has_unspaced_letter(phrase) { found.push(words(phrase)) }
  }

  found
}

// Returns each part but the town. One that starts with a number also has what leads up to it, since
// a comma may come between a road and its number, as in "Via Roma, 12".
fn with_numbers_rejoined(parts: [Phrase], town: Town) -> List<Phrase> {
  var runs = List<Phrase>(), run = List<Text>()
  for part in parts {
    if not is_number(part[0]) { run.clear() }
    run.extend(part)
    if not town.is_named_by(part) { runs.push(run) }
  }

  runs
}

// For "Via Roma 12", returns "roma 12", and also "via roma 12", which a text may run together. The
// same goes for "12-14" and "12/A". Returns nothing unless the words end with a number.
fn numbered_endings(all: [Text]) -> List<Phrase> {
  last_name = all.find_last_where(word => not is_number(word) and word.char_count() > 1) else 0
  var endings = List<Phrase>()
  for name in last_name..all.size {
    if is_number(all[name]) or has_unspaced_letter(all[name]) { continue }

    // The number is the next word, or is joined to this one.
    end = if all.get(name + 1) is some(next) and is_number(next) { name + 1 } else { name }
    if not has_digit(all[end]) { continue }
    for start in 0..=name { endings.push(all[start..=end]) }
  }

  endings
}

// Returns the runs of words that would give away one part of a street.
fn phrases_in(all: [Text]) -> List<Phrase> {
  var phrases = List<Phrase>()
  name = all.filter(word => not is_number(word))
  if name.size >= 1 { phrases.push(all) }
  if name.size >= 2 { phrases.push(name) }
  if all.size >= 3 and is_number(all[0]) {
    phrases.push(all[..2])
    phrases.push(all[..3])  // The road's first word counts as two if it's like "King's".
    phrases.push(all[1..])
  }

  phrases
}

// Returns each number with the words after it, even a number that's joined on, as in "No12".
fn from_each_number(all: [Text]) -> List<Phrase> {
  var runs = List<Phrase>()
  for position, word in all {
    var is_in_number = false
    for (at, c) in unicode.char_indices(word) {
      if unicode.is_digit(c) and not is_in_number {
        var run: List<Text> = [word[at..]]
        run.extend(all[position + 1..])
        runs.push(run)
      }

      is_in_number = unicode.is_digit(c)
    }
  }

  runs
}
