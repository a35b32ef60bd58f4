// Follows the agents' files. It polls them, which also works on a network share. Times are measured
// from the start of this run.
import io
import tasks
import ./advert { Offer, Photo }
import ./listing { Details, Essentials }
import ./plan { Home, Mistake, Source, Unavailability, quiet_time }

// Edits are acted on once they've stopped for `quiet_time`, or have gone on for this long.
const longest_hold = 30s

// A listing whose file looks unchanged is still read once in this many scans, to notice new photos.
const scans_per_reread = 10

// The times of the first and the last of a home's recent edits.
data Burst { began: Duration, latest: Duration }

// What one look at a home's files found.
data Look { source: Source, essentials: Essentials }

fn Look.mistake(self) -> Text? {
  if @source is :unavailable(:unreadable(why)) { why } else { none }
}

const nothing_read = Essentials { has_status: false, is_hidden: none }

data Entry {
  stat: io.Stat?,
  source: Source = :unavailable(:removed),
  essentials: Essentials = nothing_read,
  mistake: Text? = none,  // what's wrong with the listing now, even if `source` is an earlier sale
  burst: Burst? = none,
}

pub type Catalog {
  agency: Path,
  entries: Map<Text, Entry> = Map(),
  scans: Size = 0,
  pub readonly homes: List<Home> = [],  // best first
}
  claim plan.is_ranked(@homes)

  // The ranked list is never behind the latest readings.
  claim every id, entry in @entries {
    any home in @homes { is_home_for(home, id, entry) }
  }
  claim every home in @homes { @entries.has(home.id) or plan.must_go(home) }

  claim every _, entry in @entries { entry.shows_its_mistake() }

spec fn Entry.shows_its_mistake(self) -> Bool {
  @source is not :unavailable(:unreadable(_)) or @mistake is not none
}

spec fn is_home_for(home: Home, id: Str, entry: Entry) -> Bool {
  home.id == id
    and home.source == entry.source
    and home.essentials == entry.essentials
    and home.is_settled == (entry.burst is none)
}

// Whatever is there already counts as settled. But the successors of unfinished swaps get their
// quiet time, since they may be half saved.
pub fn Catalog.open(agency: Path, successors: [Text] = []) -> Catalog {
  var entries = Map<Text, Entry>()
  for id in Set.of(home_ids(agency) + successors) {
    stat = stat_listing(agency, id)
    look = look_at(agency, id)
    entries[id] = Entry {
      stat,
      burst: if successors.has(id) { Burst { began: 0s, latest: 0s } } else { none },
      mistake: look.mistake(),
      source: look.source,
      essentials: look.essentials,
    }
  }

  Catalog { agency, homes: ranked(entries), entries }
}

// Fails, and changes nothing, if the folder can't be listed.
pub fn Catalog.scan(edit self, now: Duration) {
  var ids = Set.of(home_ids(@agency)), has_changed = false
  ids.extend(@entries.keys())
  @scans += 1

  for position, id in ids.keys() {
    invariant every _, entry in @entries { entry.shows_its_mistake() }
    invariant has_changed or every known, _ in old @entries { @entries.has(known) }
    invariant has_changed or every known, entry in @entries {
      if (old @entries).get(known) is some(was) {
        entry.source == was.source
          and entry.essentials == was.essentials
          and entry.burst == was.burst
      } else {
        entry.source is :unavailable(:removed) and entry.burst is none
      }
    }

    stat = stat_listing(@agency, id)
    edit entry = @entries.get_or_insert(id, Entry { stat })
    is_due = (position + @scans) % scans_per_reread == 0
    if is_due or stat != entry.stat or entry.may_change_unseen() {
      look = look_at(@agency, id)
      if tasks.is_canceled() { break }  // A read that's cut short is no mistake in the listing.
      entry.stat = stat
      if entry.update(look, now) { has_changed = true }
    }

    if entry.burst is some(burst) and burst.is_over(now) {
      entry.burst = none
      has_changed = true
    }
  }

  @entries.retain(
    (_, entry) => entry.burst is not none or entry.source is not :unavailable(:removed)
  )
  if has_changed { @homes = ranked(@entries) }
}

// Whether the home's file is there, and doesn't say that it's off the market.
pub fn Catalog.is_listed(self, id: Str) -> Bool {
  @entries.get(id) is some(entry) and entry.source is not :unavailable(:off_market(_))
}

// Returns what's wrong with each listing that has a mistake or a missing photo.
pub fn Catalog.mistakes(self) -> Map<Text, Mistake> {
  claim every home in @homes {
    if home.source is :unavailable(:unreadable(_)) { result.has(home.id) }
  }

  var mistakes = Map<Text, Mistake>()
  for id, entry in @entries {
    if entry.mistake is some(why) { mistakes[id] = :unreadable(why) }
  }

  mistakes
}

// Two quick saves can leave a file with the same size and time, and a missing photo can arrive.
fn Entry.may_change_unseen(self) -> Bool {
  @burst is not none or @source is :unavailable(:unreadable(_) | :removed)
}

// Returns whether anything changed.
fn Entry.update(edit self, take look: Look, now: Duration) -> Bool {
  claim result
    == (@source != old @source or @essentials != old @essentials or @mistake != old @mistake)
  claim if not result { identical(self, old self) }

  // The latest reading counts, except that a typing mistake mustn't call off a withdrawal.
  claim @essentials == old look.essentials and @mistake == (old look).mistake()
  claim if old look.source is :unavailable(:unreadable(_))
      and old @source is :unavailable(:off_market(_) | :reveals_address(_)) {
    @source == old @source
  } else {
    @source == old look.source
  }

  mistake = look.mistake()
  Look { source, essentials } = take look
  was_taken_down = @source is :unavailable(:off_market(_) | :reveals_address(_))
  keeps_source = source == @source or (was_taken_down and source is :unavailable(:unreadable(_)))
  if keeps_source and essentials == @essentials and mistake == @mistake { return false }

  if not keeps_source { @source = source }
  @essentials = essentials
  @mistake = mistake
  @burst = Burst { began: @burst?.began else now, latest: now }
  true
}

fn Burst.is_over(self, now: Duration) -> Bool {
  now - @latest >= quiet_time or now - @began >= longest_hold
}

fn ranked(entries: Map<Text, Entry>) -> List<Home> {
  claim plan.is_ranked(result)
  claim every id, entry in entries {
    any home in result { is_home_for(home, id, entry) }
  }

  claim every home in result { entries.has(home.id) }

  var homes = entries.map((id, entry) => Home {
    id,
    source: entry.source,
    essentials: entry.essentials,
    is_settled: entry.burst is none,
  })

  plan.sort_best_first(edit homes)
  homes
}

// Editors keep their own files beside a listing, under names that begin with a dot or end
// otherwise.
fn home_ids(agency: Path) -> List<Text> {
  io.list_names("{agency}/listings")
    .filter(name => name.ends_with(".json") and not name.starts_with("."))
    .map(name => "{name.trim_suffix(".json")}")
}

fn listing_path(agency: Path, id: Str) -> Path { "{agency}/listings/{id}.json" }

// Reading the file will report why this failed.
fn stat_listing(agency: Path, id: Str) -> io.Stat? {
  io.stat(listing_path(agency, id)) catch _ { none }
}

fn look_at(agency: Path, id: Str) -> Look {
  // What the home's own file says is passed on, even if its photos are gone.
  claim before io.read_text(path, _) { path == listing_path(agency, id) }
  claim before listing.parse(text) { io.read_text returned text }
  claim after io.read_text(_, _) returned _ { listing.parse returned _ }
  claim every listing.parse(_) returned reading {
    match reading {
      :off_market(status) => result.source == :unavailable(:off_market(status))
      :reveals_address(part) => result.source == :unavailable(:reveals_address(part))
      :on_market(_) | :unreadable(_) => true
    }
  }

  // Only a file that isn't there counts as removed, and not one that can't be read just now.
  claim (result.source is :unavailable(:removed))
    == any io.read_text(_, _) failed problem { problem.reason is :missing }

  claim if result.source is :offered(offer) {
    last listing.parse returned :on_market(home)
      and offer.details == home.details
      and offer.priority == home.priority
  }

  claim every io.read_text(_, _) returned text { result.essentials == listing.essentials(text) }
  claim every io.read_text(_, _) failed _ { result.essentials == nothing_read }

  contents = io.read_text(listing_path(agency, id)) catch e {
    why: Unavailability = if e.reason is :missing { :removed } else { :unreadable("{e.reason}") }
    return Look { source: :unavailable(why), essentials: nothing_read }
  }

  Look { source: source_in(agency, contents), essentials: listing.essentials(contents) }
}

fn source_in(agency: Path, contents: Str) -> Source {
  match listing.parse(contents) {
    :on_market(home) => {
      photos = home.photo_names.map(name => find_photo(agency, name)) catch e {
        return :unavailable(:unreadable("{e}"))
      }

      :offered(Offer.new(home, photos))
    }
    :off_market(status) => :unavailable(:off_market(status))
    :reveals_address(part) => :unavailable(:reveals_address(part))
    :unreadable(why) => :unavailable(:unreadable(why))
  }
}

fn photo_path(agency: Path, name: Str) -> Path {
  photos: Path = "{agency}/photos"
  photos.inside(name) else fail io.error("{photos}/{name}", :invalid)
}

// The id comes from the file's size and time, since an agency's photos are too many to read at
// every start.
fn find_photo(agency: Path, name: Str) -> Photo {
  path = photo_path(agency, name)
  stat = io.stat(path) else fail io.error(path, :missing)
  if stat.kind is not :file { fail io.error(path, :not_file) }
  Photo { name, id: advert.digest("{stat.size} {stat.modified} {name}") }
}

// Whether the listing's file still says this, right now.
pub fn is_current(agency: Path, id: Str, details: Details) -> Bool {
  claim io.read_text.calls.size == 1
  claim result == any io.read_text(path, _) returned text {
    path == listing_path(agency, id)
      and listing.parse(text) is :on_market(home)
      and home.details == details
  }

  contents = io.read_text(listing_path(agency, id)) catch _ { return false }
  listing.parse(contents) is :on_market(home) and home.details == details
}

// Fails if the file is no longer the one that has this id.
pub fn read_photo(agency: Path, photo: Photo) -> List<u8> {
  path = photo_path(agency, photo.name)
  contents = io.read(path)
  if find_photo(agency, photo.name) != photo { fail io.error(path, :changed) }
  contents
}
