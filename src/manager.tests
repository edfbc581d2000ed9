fn kind_of(outcome: web.SendResult) -> Str {
  match answer_for(outcome) {
    :accepted => "accepted"
    :refused(_) => "refused"
    :not_taken(_) => "not taken"
    :unanswered(_) => "unanswered"
  }
}

test "each status has the meaning that README.md gives it, with or without Retry-After" {
  headers = each(web.Headers {}, web.Headers.of([("retry-after", "1")]))
  var changes = List<Text>(), previous = ""
  for status in 100..=999 {
    kind = kind_of(:response(web.Response { status: u16(status), headers }))
    if kind != previous { changes.push("from {status}: {kind}") }
    previous = kind
  }

  expect changes == [
    "from 100: unanswered",
    "from 200: accepted",
    "from 300: unanswered",
    "from 400: refused",
    "from 408: unanswered",
    "from 409: refused",
    "from 429: not taken",
    "from 499: unanswered",
  ]
}

test "without a whole response, only a request that never left had no effect" {
  expect kind_of(:not_sent(:timed_out)) == "not taken"
  expect kind_of(:invalid("a bad header")) == "not taken"

  status = u16(each(200, 409, 503))
  doubtful: List<web.SendResult> = [
    :timed_out,
    :lost(:no_response),
    :canceled(none),
    :canceled(status),
    :truncated(status, :ended_early),
    :too_large(status, :body),
  ]
  for outcome in doubtful { expect kind_of(outcome) == "unanswered" }
}
