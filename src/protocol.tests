test "each request is read back as it was written" (request: Request) {
  expect parse_request(request.line().trim_suffix("\n")) == request
}

test "each reply is read back as it was written" (reply: Reply) {
  expect parse_reply(reply.line().trim_suffix("\n")) == reply
}

test "a request's words may have any spaces around them" {
  expect parse_request(" acquire  3\tapi.s api.h ") == :acquire(3, ["api.s", "api.h"])
}

test "a wrong request is refused" {
  line = each(
    "",
    "acquire",
    "acquire 1",
    "acquire api",
    "acquire 0 api",
    "acquire -1 api",
    "acquire 1.5 api",
    "acquire 99999999999999999999 api",
    "acquire 1 a/b",
    "refused 99999999999999 api",
    "resume",
    "status api",
  )
  expect parse_request(line) is none
}
