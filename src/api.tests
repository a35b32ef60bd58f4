import web

fn outcome_for(status: u16, body: Str = "") -> Outcome {
  outcome_of(:response(web.Response { status, body: copy body.bytes }))
}

test "only a portal's clear yes counts as one" {
  for status in u16(100)..600 {
    expect (outcome_for(status) is :accepted) == (status is 200 | 201 | 204)
  }
}

test "a call may have had its effect unless the portal says that it didn't" {
  expect outcome_for(each(202, 302, 408, 500, 502, 503, 504)) is :unknown(_)
  expect outcome_of(:timed_out) is :unknown(_)
  expect outcome_of(:not_sent(:timed_out)) is :unavailable(_, _)
}

test "a refusal has the portal's reason, and only a fault in the content is one" {
  expect outcome_for(422, `{"reason": "too dark"}`) == :refused("too dark")
  expect outcome_for(413, "<html>") == :refused("status 413")
  expect outcome_for(each(402, 403, 404, 409)) is :failed(_)
  expect outcome_for(each(401, 429)) is :unavailable(_, _)
}

test "each status means what README.md says, with or without a Retry-After" {
  has_retry_after = each(false, true)
  headers = if has_retry_after { web.Headers.of([("retry-after", "30")]) } else { web.Headers {} }
  for status in u16(100)..600 {
    expected: Outcome = match status {
      200 | 201 | 204 => :accepted
      400 | 413 | 415 | 422 => :refused("status {status}")
      401 | 429 => :unavailable("status {status}", if has_retry_after { 30s } else { 0s })
      503 if has_retry_after => :unavailable("status 503", 30s)
      402..=407 | 409..=498 => :failed("status {status}")
      else => :unknown("status {status}")
    }

    expect outcome_of(:response(web.Response { status, headers })) == expected
  }
}
