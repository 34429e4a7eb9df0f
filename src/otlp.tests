// Reads one span that has these members, from a resource that has these attributes.
fn read_one(members: Str, attributes: Str = "") -> Span {
  resource = `"resource":{"attributes":[` + attributes + "]}"
  scopes = `"scopeSpans":[{},{"spans":[{"traceId":"t","spanId":"a",` + members + "}]}]"
  document = json.parse(`{"resourceSpans":[{` + resource + "," + scopes + "}]}")
  read_spans(document.root())[0]
}

fn attribute(key: Str, value: Str) -> Text {
  `{"key":"` + key + `","value":{"stringValue":"` + value + `"}}`
}

const times = `"startTimeUnixNano":"5","endTimeUnixNano":"9"`

test "a span is read to the nanosecond" {
  members = `"parentSpanId":"b","name":"GET /","kind":2,"status":{"code":2},`
    + `"startTimeUnixNano":"1799215200000000001","endTimeUnixNano":1799215209000000003`
  attributes = attribute("service.name", "web") + "," + attribute("host.name", "web-1")
  expect read_one(members, attributes) == Span {
    trace_id: "t",
    id: "a",
    parent_id: "b",
    name: "GET /",
    service: "web",
    host: "web-1",
    time: Interval { start: 1799215200000000001, end: 1799215209000000003 },
    kind: :server,
    has_failed: true,
  }
}

test "kinds and statuses are read by number or by name" {
  (number, kind) = each(
    (1, Kind.internal),
    (2, Kind.server),
    (3, Kind.client),
    (4, Kind.producer),
    (5, Kind.consumer),
  )
  expect read_one(times + `,"kind":` + "{number}").kind == kind
  expect read_one(times + `,"kind":"SPAN_KIND_` + kind.name.upper_ascii() + `"`).kind == kind
  expect read_one(times + `,"status":{"code":"STATUS_CODE_ERROR"}`).has_failed
  expect not read_one(times + `,"status":{"code":1}`).has_failed
}

test "a root's parent may be left out, empty or zeros" {
  parent = each("", `,"parentSpanId":""`, `,"parentSpanId":"0000000000000000"`)
  expect read_one(times + parent).parent_id is none
}

test "without a host's name, the next best attribute says whose clock it is" {
  service = attribute("service.name", "web")
  expect read_one(times, service + "," + attribute("k8s.pod.name", "web-x")).host == "web-x"
  expect read_one(times, service).host == "web"
}

test "two services that each call themselves instance 1 don't share a clock" {
  first = attribute("service.instance.id", "1")
  expect read_one(times, attribute("service.name", "web") + "," + first).host
    != read_one(times, attribute("service.name", "db") + "," + first).host
}

// A name that can stand for a host, and all that it's unique within.
table Naming | keys: Str {
  machine    | "host.name"
  machine_id | "host.id"
  node       | "k8s.node.name"
  pod        | "k8s.pod.name k8s.namespace.name"
  instance   | "service.instance.id service.name service.namespace"
}

test "two processes share a clock just when they have the same name in the same scope" {
  keys = each(Naming.all).keys.words().list()
  scopes = ["service.name", "service.namespace", "k8s.namespace.name"]
  all = keys[..1] + scopes
  changed = each(all)
  [first, second] = ["a", "b"].map(value => {
    attributes = all.map(key => attribute(key, if key == changed { value } else { "x" }))
    read_one(times, attributes.join(",")).host
  }) else panic("there are two")

  expect (first != second) == keys.has(changed)
}

// Reads a resource that has all of `keys`, where `chosen` has this value and the others are text.
fn read_with(keys: [Str], chosen: Str, value: Str) -> Span {
  read_one(
    times,
    keys
      .map(key => {
        if key == chosen {
          `{"key":"` + key + `","value":` + value + "}"
        } else {
          attribute(key, "x")
        }
      })
      .join(","),
  )
}

test "in any attribute that names a host or a service, a whole number is its digits" (number: Int) {
  keys = each(Naming.all).keys.words().list()
  for key in keys {
    expected = read_with(keys, key, `{"stringValue":"` + "{number}" + `"}`)
    spellings = [`"intValue":N`, `"intValue":"N"`, `"doubleValue":N`]
    for spelling in spellings {
      expect read_with(keys, key, "\{" + spelling.replace("N", "{number}") + "}") == expected
    }
  }
}

test "a number may be of any length, but one that isn't whole names nothing" {
  (value, host) = each(
    (`{"intValue":18446744073709551616}`, "18446744073709551616"),
    (`{"doubleValue":7.0}`, "7"),
    (`{"doubleValue":1e3}`, "1000"),
    (`{"doubleValue":1.5}`, "unknown"),
    (`{"intValue":"many"}`, "unknown"),
    (`{"intValue":""}`, "unknown"),
  )
  expect read_with(["host.id"], "host.id", value).host == host
}

test "a span with no usable end is kept, with no length" {
  unfinished = read_one(`"startTimeUnixNano":"5"` + each("", `,"endTimeUnixNano":"4"`))
  expect unfinished.has_bad_end and unfinished.time == Interval { start: 5, end: 5 }
  expect not read_one(`"startTimeUnixNano":"5","endTimeUnixNano":"5"`).has_bad_end
}

test "a start that isn't a time is refused" {
  start = each(`"soon"`, `"-1"`, "-1", "1.5", "null", `"18446744073709551616"`)
  expect read_one(`"startTimeUnixNano":` + start) fails json.Error { .. }
}

// A member of a resource's entry, beside its `resource`.
table Holder | key: Str                      | is_known: Bool {
  older      | "instrumentationLibrarySpans" | true
  current    | "scopeSpans"                  | true
  snake_case | "scope_spans"                 | false
  capital    | "ScopeSpans"                  | false
  bare       | "spans"                       | false
}

type Contents = absent | null | empty_list | empty_scope | one_span

fn written(holder: Holder, contents: Contents) -> Text? {
  one = `{"traceId":"t","spanId":"` + holder.key + `",` + times + "}"
  `"` + holder.key + `":` + match contents {
    :absent => return none
    :null => "null"
    :empty_list => "[]"
    :empty_scope => `[{"spans":[]}]`
    :one_span => `[{"spans":[` + one + "]}]"
  }
}

test "whatever lists a resource has, it gives the spans of the known ones or is refused" (
  drawn: [Contents; 5],
) {
  members = Holder.all.filter_map(holder => written(holder, drawn[Int(holder)]))
  other = `{"scopeSpans":[{"spans":[{"traceId":"t","spanId":"other",` + times + "}]}]}"
  entry = "\{" + (members + [`"schemaUrl":"x"`]).join(",") + "}"
  document = json.parse(`{"resourceSpans":[` + other + "," + entry + "]}")
  ids = [Holder.current, Holder.older]
    .filter(holder => drawn[Int(holder)] is :one_span)
    .map(holder => "{holder.key}")
  unknown = Holder.all.first_where(holder => {
    not holder.is_known and drawn[Int(holder)] is :empty_scope | :one_span
  })

  if ids.is_empty() and unknown is some(holder) {
    expect read_spans(document.root()) fails json.Error { path, .. }
      and path == "resourceSpans[1].{holder.key}"
  } else {
    expect read_spans(document.root())[1..].map(read => read.id) == ids
  }
}
