// Which phrases would give a hidden address away.
part of listing

// Returns the runs of words that would give the address away. For "Flat 2, 12 Mill Lane" they
// include "flat 2", "mill lane" and "12 mill", but not "flat", which any advert may say.
fn Address.telling_phrases(self) -> List<List<Text>> {
  town = spelling(words(@town))
  parts = @street_parts([','])
  var phrases = @roads_before_numbers()
  for position, part in parts {
    if spelling(part) != town { phrases.append(phrases_in(part)) }

    // A number and a road are secret even if they're given as the town, and so is a house number
    // together with the town that follows it.
    for rest in from_each_number(part) {
      if rest.any(word => not is_number(word)) { phrases.append(phrases_in(rest)) }
      if parts.get(position + 1) is some(next) and spelling(next) == town {
        phrases.push(rest + next)
      }
    }
  }

  // A line break may also fall in the middle of a part.
  public = parts.filter(part => spelling(part) == town).flat_map(part => phrases_in(part))
  for part in @street.split(',') {
    phrases.append(phrases_in(words(part)).filter(phrase => not public.has(phrase)))
  }

  // The whole street is secret even if it's just the town's name.
  phrases.push(words(@street))
  if @postcode is some(postcode) {
    phrases.push(words(postcode))

    // It may have been typed without the space that others put in it.
    joined = words(postcode).join("")
    for (at, _) in unicode.char_indices(joined) {
      phrases.push(words("{joined[..at]} {joined[at..]}"))
    }
  }

  phrases.filter(phrase => not phrase.is_empty())
}

fn Address.street_parts(self, commas: [Char]) -> List<List<Text>> {
  unicode
    .split_where(@street, c => commas.has(c) or is_line_break(c))
    .map(part => words(part))
    .filter(part => not part.is_empty())
}

// A street doesn't show where its road's name starts. So this returns the numbers that may follow a
// road, each with what comes just before it.
fn Address.roads_before_numbers(self) -> List<List<Text>> {
  town = spelling(words(@town))
  var phrases = List<List<Text>>(), run = List<Text>()
  for part in @street_parts([',', '，', '、', '،']) {
    // A comma may come between a road and its number, as in "Via Roma, 12".
    if not is_number(part[0]) { run.clear() }
    run.extend(part)
    if spelling(part) == town { continue }

    endings = numbered_endings(run)
    if not endings.any(ending => spelling(ending) == town) { phrases.append(endings) }
    phrases.append(numbers_in_unspaced_script(run))
  }

  phrases
}

// For "Via Roma 12", returns "roma 12", and also "via roma 12", which a text may run together. The
// same goes for "12-14" and "12/A". Returns nothing unless the words end with a number.
fn numbered_endings(all: [Text]) -> List<List<Text>> {
  last_name = all.find_last_where(word => not is_number(word) and word.char_count() > 1) else 0
  var endings = List<List<Text>>()
  for name in last_name..all.size {
    if is_number(all[name]) or has_unspaced_letter(all[name]) { continue }

    // The number is the next word, or is joined to this one.
    end = if all.get(name + 1) is some(next) and is_number(next) { name + 1 } else { name }
    if not has_digit(all[end]) { continue }
    for start in 0..=name { endings.push(all[start..=end]) }
  }

  endings
}

// Returns each such number with the two characters before it, as "国路88" for "建国路88号".
fn numbers_in_unspaced_script(all: [Text]) -> List<List<Text>> {
  split = pieces(all)
  var found = List<List<Text>>()
  for at in 2..split.size {
    phrase = split[at - 2..=at].join("")
    if has_digit(split[at]) and has_unspaced_letter(phrase) { found.push(words(phrase)) }
  }

  found
}

// Returns the runs of words that would give away one part of a street.
fn phrases_in(all: [Text]) -> List<List<Text>> {
  var phrases = List<List<Text>>()
  name = all.filter(word => not is_number(word))
  if name.size >= 1 { phrases.push(all) }
  if name.size >= 2 { phrases.push(name) }
  if all.size >= 3 and is_number(all[0]) {
    phrases.push(all[..2])
    phrases.push(all[..3])  // The road's first word counts as two if it's like "King's".
    phrases.push(all[1..])
  }

  phrases
}

// Returns each number with the words after it, even a number that's joined on, as in "No12".
fn from_each_number(all: [Text]) -> List<List<Text>> {
  var runs = List<List<Text>>()
  for position, word in all {
    var is_in_number = false
    for (at, c) in unicode.char_indices(word) {
      if unicode.is_digit(c) and not is_in_number {
        var run: List<Text> = [word[at..]]
        run.extend(all[position + 1..])
        runs.push(run)
      }

      is_in_number = unicode.is_digit(c)
    }
  }

  runs
}

fn is_line_break(c: Char) -> Bool { c is '\n'..='\r' | '\u{85}' | '\u{2028}' | '\u{2029}' }
