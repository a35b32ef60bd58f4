// The calls to a portal. README.md describes its side of them.
import json { Json }
import web
import ./advert
import ./ledger { Publication, Withdrawal }
import ./listing { Details }
import ./picture { Picture }
import ./schedule { Outcome }

const call_timeout = 20s
const upload_timeout = 2m
const max_reason_bytes = 300

pub type Api { client: web.Client }

pub fn Api.new(url: Url, take auth: web.Auth?) -> Api {
  Api { client: web.Client { site: web.site(url), auth } }
}

// A home's id is the name of its file, which is often its address, so a portal gets this instead.
fn reference(home: Str) -> Text { advert.digest("home {home}") }

fn listing_url(home: Str) -> Url { "/listings/{reference(home)}" }
fn photo_url(home: Str, photo_id: Str) -> Url { "/listings/{reference(home)}/photos/{photo_id}" }

spec fn portal_said_yes() -> Bool {
  any web.Client.send(_, _, _) returned :response(reply) { reply.status is 200 | 201 | 204 }
}

// A call is taken to have had no effect only if it wasn't sent, or the portal said so.
spec fn had_no_effect(ending: web.SendResult) -> Bool {
  ending is :not_sent(_) | :invalid(_)
    or (ending is :response(reply) and reply.status is 400..=407 | 409..=498 | 503)
}

spec fn portal_did_nothing() -> Bool {
  every web.Client.send(_, _, _) returned ending { had_no_effect(ending) }
}

pub fn Api.upload(self, home: Str, photo_id: Str, picture: Picture) -> Outcome {
  claim before web.Client.send(_, url, call) {
    url == photo_url(home, photo_id)
      and call.method == "PUT"
      and call.body is :bytes(_, sent)
      and sent == picture.contents
  }

  claim web.Client.send.calls.size == 1 and (result is :accepted) == portal_said_yes()
  claim result is :accepted | :unknown(_) or portal_did_nothing()

  call = request("PUT", :bytes(picture.content_type, picture.contents), upload_timeout)
  outcome_of(@client.send(photo_url(home, photo_id), call))
}

data AdvertBody is Json { details: Details, photos: List<Text> }

pub fn Api.publish(self, sent: Publication) -> Outcome {
  // No portal is sent a home that's off the market, however its listing was read.
  proved require sent.advert.details.status is :for_sale | :under_offer
  claim before web.Client.send(_, url, call) {
    url == listing_url(sent.home)
      and call.method == "PUT"
      and call.body is :json(text)
      and json.spells(text, AdvertBody {
        details: sent.advert.details,
        photos: sent.advert.photo_ids,
      })
  }

  claim web.Client.send.calls.size == 1 and (result is :accepted) == portal_said_yes()
  claim result is :accepted | :unknown(_) or portal_did_nothing()

  body = json.encode(AdvertBody { details: sent.advert.details, photos: sent.advert.photo_ids })
  call = request("PUT", :json(body), call_timeout)
  outcome_of(@client.send(listing_url(sent.home), call))
}

// A 404 confirms nothing, since a proxy or a wrong URL gives one too, with the advert still up.
pub fn Api.withdraw(self, sent: Withdrawal) -> Outcome {
  claim before web.Client.send(_, url, call) {
    url == listing_url(sent.home) and call.method == "DELETE"
  }

  claim web.Client.send.calls.size == 1 and result is not :refused(_)
  claim (result is :accepted)
    == (portal_said_yes()
      or any web.Client.send(_, _, _) returned ending { ending.status() == 410 })
  claim result is :accepted | :unknown(_) or portal_did_nothing()

  ending = @client.send(listing_url(sent.home), request("DELETE", :empty, call_timeout))
  if ending.status() == 410 { return :accepted }

  // A withdrawal is never given up on.
  match outcome_of(ending) {
    :refused(why) => :failed(why)
    other => other
  }
}

// The client mustn't repeat a call by itself, because the ledger has to know of each one.
fn request(method: Str, body: web.Body, timeout: Duration) -> web.Request {
  claim result.effect is :once and result.max_redirects == 0

  web.Request { method, body, timeout, effect: :once, max_body: 64 << 10, truncate_body: true }
}

fn outcome_of(ending: web.SendResult) -> Outcome {
  // Only a portal's clear yes counts as one.
  claim (result is :accepted) == (ending is :response(reply) and reply.status is 200 | 201 | 204)

  claim result is :accepted | :unknown(_) or had_no_effect(ending)
  claim result is not :not_whole

  response = match ending {
    :response(response) => response
    :not_sent(_) => return :unavailable(ending.describe(), 0s)
    :invalid(why) => return :failed(why)
    :too_large(_, _) | :truncated(_, _) | :lost(_) | :timed_out | :canceled(_) =>
      return :unknown(ending.describe())
  }

  if response.status is 200 | 201 | 204 { return :accepted }
  reason = reason_in(response)

  // The client also takes a 507 with Retry-After to have had no effect, but portals don't promise
  // that.
  if not response.shows_not_done() or response.status == 507 { return :unknown(reason) }
  match response.status {
    400 | 413 | 415 | 422 => :refused(reason)
    401 | 429 | 503 => :unavailable(reason, response.retry_after(Clock.now()) else 0s)
    else => :failed(reason)
  }
}

data Explanation is Json { reason: Text }

fn reason_in(response: web.Response) -> Text {
  explanation =
    json.try_decode<Explanation>(response.lossy_text()) else return "status {response.status}"
  explanation.reason.first_bytes(max_reason_bytes)
}
