// Fake portals, written from README.md. They check the spec's rules at every call.
import json { Json }
import server/scenarios { FakeResponse, PeerRequest, Peers }

pub data Body is Json { details: Words, photos: List<Text> }

pub data Words is Json {
  title: Text,
  description: Text,
  price: Int,
  street: Text?,
  town: Text,
  postcode: Text?,
  tour: Text?,
}

pub data Site {
  slots: Int,
  min_photos: Int = 1,
  authorization: Text? = none,
  adverts: Map<Text, Body> = Map(),
  photos: Map<(Text, Text), Text> = Map(),  // by listing and id
  events: List<Text> = [],
}

pub shared type Portals {
  pub sites: Map<Text, Site> = Map(),
  pub is_street_secret: Bool = false,
  pub upload_ms: Int = 0,
  pub takes_uploads: Bool = true,
  pub advert_status: Int? = none,  // If it's set, adverts get this answer, and have no effect.
  pub withdrawal_failures: Map<Text, FakeResponse> = Map(),  // by the home's title
  pub failed_withdrawals: List<Text> = [],  // the title in each call that got one of those
}

pub Portals is Peers {
  fn respond(edit self, request: PeerRequest) -> FakeResponse {
    if @is_street_secret {
      expect not "{request.route} {request.header_text} {request.body}".lower_ascii()
        .contains("mill")
    }

    edit site = @sites.get(request.peer) else panic("there's no such portal")
    expect request.header("authorization") == site.authorization
    match request.route {
      ["PUT", "listings", _, "photos", _] if not @takes_uploads => FakeResponse { status: 500 }
      ["PUT", "listings", listing, "photos", id] => FakeResponse {
        ..site.upload(listing, id, request.body),
        delay_ms: @upload_ms,
      }
      ["PUT", "listings", _] if @advert_status is some(status) => FakeResponse { status }
      ["PUT", "listings", listing] => site.publish(listing, request.body)
      ["DELETE", "listings", listing]
          if site.adverts.get(listing)?.details.title is some(title)
            and @withdrawal_failures.has(title) => {
        @failed_withdrawals.push(title)
        @withdrawal_failures[title]
      }
      ["DELETE", "listings", listing] => site.withdraw(listing)
      else => panic("that isn't a call that portals take")
    }
  }
}

fn Site.upload(edit self, listing: Str, id: Str, contents: Str) -> FakeResponse {
  picture = ["front", "garden", "kitchen", "blurred", "repainted"].first_where(
    word => contents.contains(word)
  ) else panic("that isn't one of the tests' photos")
  @events.push("photo {picture}")
  if picture == "blurred" {
    return FakeResponse { status: 422, body: `{"reason": "blurred"}` }
  }

  @photos[(listing, id)] = picture
  FakeResponse { status: 201 }
}

fn Site.publish(edit self, listing: Str, contents: Str) -> FakeResponse {
  body = json.try_decode<Body>(contents) else panic("that isn't an advert")
  @events.push("{body.details.title} at {body.details.price}")

  // A listing goes live only after its required photos are accepted.
  expect body.photos.size >= @min_photos
  expect body.photos.all(id => @photos.has((listing, id)))
  if body.details.description.contains("bargain") {
    return FakeResponse { status: 422, body: `{"reason": "no sales talk"}` }
  }

  // A portal never holds more listings than its slots allow.
  expect @adverts.has(listing) or @adverts.size < @slots
  @adverts[listing] = body
  FakeResponse {}
}

fn Site.withdraw(edit self, listing: Str) -> FakeResponse {
  if @adverts.swap_remove(listing) is some(body) { @events.push("{body.details.title} withdrawn") }
  FakeResponse { status: 204 }
}

pub fn Portals.open(edit self, name: Str, slots: Int, min_photos: Int = 1) {
  @sites.get_or_insert(name, Site { slots }).slots = slots
  @sites[name].min_photos = min_photos
}

// From now on, a withdrawal of one of these homes gets this response, and has no effect.
pub fn Portals.fail_withdrawals(edit self, titles: [Text], response: FakeResponse) {
  for title in titles { @withdrawal_failures[title] = response }
}

pub fn Portals.accept_withdrawals(edit self) { @withdrawal_failures = Map() }

pub fn Portals.require_token(edit self, name: Str, token: Str) {
  @sites[name].authorization = "Bearer {token}"
}

// Returns what visitors to the portal see, such as "barn at 200, flat at 100".
pub fn Portals.showing(self, name: Str) -> Text {
  adverts = @sites[name].adverts.values()
  adverts.map(body => "{body.details.title} at {body.details.price}").sorted().join(", ")
}

// Returns the links in the portal's adverts.
pub fn Portals.tours_shown(self, name: Str) -> List<Text> {
  @sites[name].adverts.filter_map((_, body) => body.details.tour)
}

pub fn Portals.shows_street(self, name: Str) -> Bool {
  @sites[name].adverts.any((_, body) => body.details.street == "12 Mill Lane")
}

// Returns the pictures in the portal's adverts, in their order.
pub fn Portals.pictures_shown(self, name: Str) -> Text {
  site = @sites[name]
  var pictures = List<Text>()
  for listing, body in site.adverts {
    for id in body.photos { pictures.push(site.photos[(listing, id)]) }
  }

  pictures.join(" ")
}

// Returns what the portal has been sent since this was last called.
pub fn Portals.take_events(edit self, name: Str) -> Text {
  replace(edit @sites[name].events, []).join(", ")
}
