import ./samples { sample }

const uuid = "550e8400-e29b-41d4-a716-446655440000"

test "UUIDs, numbers and long hexadecimal words are ids" {
  expect without_ids("GET /users/17") == "GET /users/*"
  expect without_ids("GET /v2/orders/{uuid}") == "GET /v2/orders/*"
  expect without_ids("load 00000000DEADBEEF") == "load *"
  expect without_ids("S3 put shard_07") == "S3 put shard_*"
  expect without_ids("{uuid.upper_ascii()}-{uuid}-7") == "*-*-*"
  expect without_ids("10.0.0.1:80 é7é -3") == "*.*.*.*:* é*é -*"
}

test "other words stay as they are" {
  name = each("load deadbeef", "item7", "7th", "0000000DEADBEEF", "00000000DEADBEEFs", "٣", "")
  expect without_ids(name) == name
}

test "a UUID is five whole words" {
  expect without_ids("x{uuid}") == "x550e8400-e29b-41d4-a716-*"
  expect without_ids("{uuid}a") == "{uuid}a"
  expect without_ids(uuid.replace("-", "_")) == "550e8400_e29b_41d4_a716_*"
  expect without_ids(uuid.replace("b", "g")) == "550e8400-e29g-41d4-a716-*"
  expect without_ids(uuid[..24]) == uuid[..24]
}

table Part     | text: Str                              | is_id: Bool {
  digit        | "7"                                    | true
  eight_digits | "20270106"                             | true
  hash         | "0123456789abcDEF"                     | true
  random_uuid  | "550e8400-E29B-41d4-a716-44665544000f" | true
  zero_uuid    | "00000000-0000-0000-0000-000000000000" | true
  short_hash   | "123456789abcdef"                      | false
  version      | "v2"                                   | false
  long_word    | "internationalization"                 | false
  empty        | ""                                     | false
}

test "each id is replaced whatever is around it, and nothing else is" (parts: List<(Part, Char)>) {
  var name = "", expected = ""
  for (part, drawn) in parts {
    gap = if drawn is '0'..='9' | 'a'..='z' | 'A'..='Z' { '-' } else { drawn }
    name.add("{part.text}{gap}")
    expected.add("{if part.is_id { "*" } else { part.text }}{gap}")
  }

  expect without_ids(name) == expected
}

test "an operation may be on several hosts, but is in one service" {
  catalog = Catalog.of([
    Span { ..sample("GET /users/17", "", 0, 9, "web-1"), service: "web" },
    Span { ..sample("GET /users/17", "", 0, 9, "web-1"), service: "api" },
    Span { ..sample("GET /users/204", "", 0, 9, "web-2"), service: "web" },
  ])
  expect catalog.of_span == [0, 1, 0]
  expect catalog.all == [
    Operation { service: "web", name: "GET /users/*" },
    Operation { service: "api", name: "GET /users/*" },
  ]
}
