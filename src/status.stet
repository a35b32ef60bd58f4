// Tells agents where each home is live, or why it isn't.
import unicode
import ./advert { Offer, Shortfall, Terms }
import ./config { Portal }
import ./ledger { Ledger }
import ./picture
import ./plan { Home, Mistake, Placement, Reason, Source, Unavailability }
import ./saved { PortalState }
import ./schedule { Schedule }
import ./swaps

pub data PortalView { name: Text, terms: Terms, state: PortalState }

// Sees the record as a worker that started now would. Of the steps in `Desk.reconcile`, it takes
// just the one that depends on a doubt's time, which a plan doesn't know. The others keep the
// record right for later edits and runs, and one plan can do without them:
// - It reads `is_hidden` itself, and takes any grace that the record lacks to be starting now.
// - It holds no slot for a successor, since no listing counts as being edited here.
// - It ignores the photos and refusals of homes that have left the market.
// - It sees for itself that a listing has gone back to the live advert. A failed hiding or a
//   refused change then stays marked, which matters only in the two cases among README.md's limits.
pub fn PortalView.new(portal: Portal, state: PortalState, homes: [Home]) -> PortalView {
  terms = portal.terms.value
  var started = Schedule.new(terms, Duration.from_seconds(portal.late_seconds), state.ledger)
  _ = started.give_up_delayed_hidings(homes, 0s)
  PortalView { name: portal.name, terms, state: PortalState { ..state, ledger: started.book } }
}

// Reports on every home, or only on the one that's named. Returns none if there's no such home.
pub fn report(homes: [Home], portals: [PortalView], only: Str?, date: Moment) -> Text? {
  proved require plan.is_ranked(homes)

  var rows = List<List<Text>>(), summary = ""
  for portal in portals {
    book = portal.state.ledger
    summary.add("{portal.name}: {book.slots.size} of {portal.terms.slots} slots taken\n")
    for i, placement in plan.place(homes, book, portal.terms, date) {
      if only is some(id) and id != placement.home { continue }
      source: Source = homes.get(i)?.source else :unavailable(:removed)
      hold: Text? = if homes.get(i) is some(home) {
        explain_hold(home, book, portal.terms)
      } else {
        none
      }

      rows.push([placement.home, portal.name, describe(placement, hold, portal.state)])
      for note in photo_notes(placement.home, source, book) {
        rows.push([placement.home, portal.name, note])
      }
    }
  }

  if rows.is_empty() {
    return if only is none { summary } else { none }
  }

  rows.sort_by(row => row[0][..])
  lines = unicode.format_table(rows, [])
  if only is none { "{summary}\n{lines}" } else { lines }
}

// Lists the homes that are waiting for a slot on the portal, best first.
pub fn queue(homes: [Home], portal: PortalView, date: Moment) -> Text {
  var rows = List<List<Text>>()
  for rank, turn in swaps.queue(homes, portal.state.ledger, portal.terms, date) {
    prospect: Text = match turn.prospect {
      :takes_free_slot => "takes a free slot"
      :replaces(at) => "replaces {homes[at].id}"
      :awaits_stay => "waits for a stay to end"
      :waits => "waits"
    }

    rows.push(["{rank + 1}. {homes[turn.home].id}: {prospect}"])
  }

  unicode.format_table(rows, [])  // This also makes a file's name safe to print.
}

// Says why the home would be left as it is, unless that's just for an edit.
fn explain_hold(home: Home, book: Ledger, terms: Terms) -> Text? {
  match home.source {
    :unavailable(why) => explain_unavailability(why)
    :offered(_) => explain_mistake(try plan.photo_mistake(home, book, terms))
  }
}

fn describe(placement: Placement, hold: Text?, state: PortalState) -> Text {
  // An agent is told that a home is live exactly if the portal confirmed it, and at what price.
  claim if state.ledger.confirmed(placement.home) is some(shown) {
    result.starts_with("live at {shown.price.with_commas()}")
  } else if state.ledger.slots.has(placement.home) {
    result.starts_with("unconfirmed")
  } else {
    result.starts_with("not live")
  }

  home = placement.home
  book = state.ledger
  presence = if book.confirmed(home) is some(shown) {
    "live at {shown.price.with_commas()}"
  } else if book.slots.has(home) {
    "unconfirmed"
  } else {
    "not live"
  }

  detail = match placement.standing {
    :live if placement.partner is some(newcomer) => "to make way for {newcomer}"
    :live => return presence
    :needs_photos(photos) => "{photos.size.with_noun("photo", "photos")} to upload"
    :needs_publishing(ad) => "to be published at {ad.details.price.with_commas()}"
    :on_hold if hold is some(why) => "left as it is, because {why}"
    :on_hold => "being edited"
    :left_out(:replaced) if placement.partner is some(newcomer) =>
      "to be withdrawn, because {newcomer} takes its slot"
    :left_out(:no_slot) if placement.partner is some(holder) => "to replace {holder}"
    :left_out(reason) if book.slots.has(home) => "to be withdrawn, because {explain(reason)}"
    :left_out(reason) => explain(reason)
  }

  if placement.needs_calls(book) {
    if state.outage is some(why) {
      return "{presence}: {detail}; the portal is unavailable ({why})"
    }

    if state.troubles.get(home) is some(why) {
      return "{presence}: {detail}; the last try failed ({why})"
    }
  }

  "{presence}: {detail}"
}

fn explain(reason: Reason) -> Text {
  match reason {
    :unavailable(why) => explain_unavailability(why)
    :refused(why) => "the portal refused it ({why})"
    :now_hidden => "its address is now hidden"
    :no_slot => "there's no slot for it"
    :replaced => "it has given up its slot"
    :shortfall(shortfall) => "the portal {requirement(shortfall)}"
  }
}

fn explain_unavailability(unavailability: Unavailability) -> Text {
  match unavailability {
    :off_market(status) => "its status is {status.name}"
    :removed => "its file is gone"
    :reveals_address(:words) => "its title, description or town gives away its hidden address"
    :reveals_address(:tour) => "its tour link gives away its hidden address"
    :unreadable(why) => explain_mistake(:unreadable(why))
  }
}

pub fn explain_mistake(mistake: Mistake) -> Text {
  detail: Text = match mistake {
    :unreadable(why) => why
    :half_copied_photo(name) => "photo {name} {picture.not_whole}"
  }

  "its listing can't be read ({detail})"
}

table requirement(shortfall: Shortfall) -> Text {
  :under_offer                => "takes no homes that are under offer"
  :street_hidden              => "needs the street address"
  :price_too_low(least)       => "needs a price of at least {least.with_commas()}"
  :description_too_long(most) => "allows at most {most.with_commas()} characters of description"
  :too_few_photos(least)      => "needs at least {least.with_noun("usable photo", "usable photos")}"
}

fn photo_notes(home: Str, source: Source, book: Ledger) -> List<Text> {
  :offered(offer) = source else return []
  offer.photos.filter_map(photo => {
    why: Text = match try book.verdict(home, photo.id) {
      :accepted => return none
      :refused(reason) => reason
      :not_whole => "it {picture.not_whole}"
    }

    "photo {photo.name} was refused ({why})"
  })
}
