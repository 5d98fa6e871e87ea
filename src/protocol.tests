test "each request is read back as it was written" (request: Request) {
  expect parse_request(request.line().trim_suffix("\n")) == request
}

test "each reply is read back as it was written" (reply: Reply) {
  expect parse_reply(reply.line().trim_suffix("\n")) == reply
}

test "a request's words may have any spaces around them" {
  expect parse_request(" acquire  3\tapi.s api.h=7 ")
    == :acquire(3, [Term { name: "api.s" }, Term { name: "api.h", cost: 7 }])
}

test "a wrong request is refused" {
  line = each(
    "",
    "acquire",
    "acquire 1",
    "acquire api",
    "acquire 0 api",
    "acquire -1 api",
    "acquire 1.5 api",
    "acquire 99999999999999999999 api",
    "acquire 1 a/b",
    "refused 99999999999999 api",
    "acquire 1 api=",
    "acquire 1 =1",
    "acquire 1 api=0",
    "acquire 1 api=1=1",
    "acquire 0 api=1",
    "estimate 1 api=1000000000000001",
    "refused 0 api=1",
    "resume api=1",
    "resume",
    "spent r",
    "spent r api",
    "spent r api=-1",
    "spent r-1 api=1",
    "spent api=1",
    "status api",
  )
  expect parse_request(line) is none
}
