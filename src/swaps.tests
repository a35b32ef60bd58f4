// Compares the queue and the plan with a slow model, written from the rules in README.md.
import ./advert { Offer, Photo }
import ./listing { Details, Listing }
import ./samples { details, today }
import ./saved { PortalState }
import ./status { PortalView }

type Place = outside | staying | stayed
type State = for_sale | under_offer | needs_photo | being_edited | sold | mistaken

data Sketch { place: Place, state: State, is_promoted: Bool, is_dear: Bool }
type Sketches = List<Sketch> where it.size <= 9
type SpareSlots = Int where -1 <= it <= 1

data Named { id: Text, sketch: Sketch }

fn Sketch.class(self) -> Int { 2 * Int(@is_promoted) + Int(@state is not :under_offer) }

fn Sketch.offer(self) -> Offer {
  words = Details {
    ..details(100 + Int(@is_dear)),
    status: if @state is :under_offer { :under_offer } else { :for_sale },
  }

  Offer.new(
    Listing { details: words, priority: Int(@is_promoted), photo_names: [] },
    if @state is :needs_photo { [Photo { name: "a.jpg", id: "a" }] } else { [] },
  )
}

fn Named.home(self) -> Home {
  Home {
    id: @id,
    source: match @sketch.state {
      :sold => :unavailable(:off_market(:sold))
      :mistaken => :unavailable(:unreadable("typo"))
      :for_sale | :under_offer | :needs_photo | :being_edited => :offered(@sketch.offer())
    },
    is_settled: @sketch.state is not :being_edited,
  }
}

data Outlook { queue: Text = "", replaced: Set<Text> = Set() }

fn model(agency: [Named], slots: Int) -> Outlook {
  ranked = agency.filter(home => home.sketch.state is not :sold).sorted_by(home => {
    (home.sketch.state is :mistaken, -home.sketch.class(), not home.sketch.is_dear)
  })

  var kept = ranked.filter(home => home.sketch.place is not :outside)
  kept.truncate(slots)
  var in_time = kept.filter(home => home.sketch.state is not :mistaken)
  var replaceable = in_time.filter(home => home.sketch.place is :stayed)
  var outlook = Outlook {}, is_ready = true
  waiting =
    ranked.filter(home => home.sketch.place is :outside and home.sketch.state is not :mistaken)
  for rank, Named { id, sketch } in waiting {
    outlook.queue.add("{rank + 1}. {id}: ")
    if kept.size + rank < slots {
      outlook.queue.add("takes a free slot\n")
      continue
    }

    later = in_time.pop()
    if replaceable.pop() is some(worst) and sketch.class() > worst.sketch.class() {
      outlook.queue.add("replaces {worst.id}\n")
      if sketch.state is :needs_photo | :being_edited or worst.sketch.state is :being_edited {
        is_ready = false
      }

      if is_ready { outlook.replaced.add(worst.id) }
    } else if later is some(worst) and sketch.class() > worst.sketch.class() {
      outlook.queue.add("waits for a stay to end\n")
    } else {
      outlook.queue.add("waits\n")
    }
  }

  outlook
}

test "the queue and the swaps agree with a slow model" (sketches: Sketches, spare: SpareSlots) {
  agency = List.filled_by(sketches.size, at => Named { id: "{at}", sketch: sketches[at] })
  var book = Ledger.new()
  for Named { id, sketch } in agency {
    if sketch.place is :outside { continue }
    sent = book.begin_publication(id, sketch.offer().advert([]), Terms { slots: 9, min_photos: 0 })
      else panic("there's a slot")
    book.finish_publication(
      sent,
      :accepted,
      0s,
      today - if sketch.place is :stayed { 60s } else { 59s },
    )
  }

  var homes = agency.map(named => named.home())
  plan.sort_best_first(edit homes)
  terms = Terms { slots: max(book.slots.size + spare, 0), min_photos: 0, min_stay_seconds: 60 }
  view = PortalView { name: "north", terms, state: PortalState { ledger: book } }
  replaced = plan.place(homes, book, terms, today)
    .filter(placement => placement.standing is :left_out(:replaced))
    .map(placement => placement.home)
  expect Outlook { queue: status.queue(homes, view, today), replaced: Set.of(replaced) }
    == model(agency, terms.slots)
}
