// Makes up the trace of a checkout that took nine seconds. It has a loop of small queries, a
// timeout, hosts whose clocks disagree, a lost span and one timestamp that's simply wrong.
import random
import ./clocks
import ./span { Interval, Kind, Nanos, Span }

const microsecond: Nanos = 1000
const millisecond: Nanos = 1000 * microsecond
const request_start: Nanos = 1_799_215_200_000 * millisecond
const request_length: Nanos = 9000 * millisecond

table Service | host: Str | clock_error_ms: Int {
  gateway     | "edge-1"  | 0
  auth        | "auth-1"  | 0
  checkout    | "app-1"   | -340
  pricing     | "app-2"   | 125
  inventory   | "app-2"   | 125
  catalog     | "app-3"   | -48
  suggest     | "ml-1"    | 0
  payments    | "pay-1"   | -1200
  bank        | "bank-gw" | 0
  postgres    | "db-1"    | 610
  redis       | "cache-1" | 0
  mailer      | "jobs-1"  | 0
}

// Records spans by their true times. A span is open until `close` gives it its end.
type Recorder { spans: List<Span> = [], rng: random.Rng, now: Nanos = request_start }

pub fn spans() -> List<Span> {
  errors = Map.of(Service.all, service => ("{service.host}", service.clock_error_ms * millisecond))
  clocks.shifted(true_spans(), errors)
}

fn true_spans() -> List<Span> {
  var recorder = Recorder { rng: random.new(9) }
  root = recorder.open(none, :gateway, "POST /checkout", :server)
  recorder.call(root, :auth, "verify session", (edit inner, auth) => {
    inner.query(auth, :redis, "GET session", 3)
    inner.work(auth, "check signature", 110)
  })

  recorder.call(root, :checkout, "place order", (edit inner, order) => inner.place_order(order))
  recorder.work(root, "render receipt", 140)
  recorder.now = request_start + request_length
  recorder.close(root)
  recorder.spans
}

fn Recorder.place_order(edit self, order: Size) {
  @query(order, :redis, "GET cart", 40)

  // These three calls run side by side, and pricing is the slowest.
  fork = @now
  @call(order, :inventory, "reserve stock", (edit inner, stock) => {
    for item in 1..=160 { inner.query(stock, :postgres, "UPDATE stock #{item}", 7) }
  })

  wrong = @spans.size - 1
  @spans[wrong].time.start -= 2500 * millisecond
  @spans[wrong].time.end -= 2500 * millisecond

  @now = fork + millisecond
  @call(order, :suggest, "find add-ons", (edit inner, search) => {
    for item in 1..=240 { inner.query(search, :redis, "GET similar #{item}", 1) }
    inner.work(search, "rank", 900)
  })

  @now = fork + 2 * millisecond
  @call(order, :pricing, "price cart", (edit inner, cart) => inner.price_items(cart))
  @call(order, :payments, "charge card", (edit inner, charge) => inner.charge_card(charge))
  @query(order, :postgres, "INSERT order", 420)
  @send_mail(order)
}

fn Recorder.price_items(edit self, cart: Size) {
  for item in 1..=400 {
    @call(cart, :catalog, "get item #{item}", (edit inner, lookup) => {
      inner.query(lookup, :redis, "GET item", 1)
      inner.query(lookup, :postgres, "SELECT item", if item == 207 { 1150 } else { 6 })
    })
  }

  @work(cart, "apply discounts", 260)
}

fn Recorder.charge_card(edit self, charge: Size) {
  @work(charge, "score risk", 310)

  // The first attempt times out, and the bank goes on working after that.
  attempt = @open(charge, :payments, "call bank", :client)
  deadline = @now + 2000 * millisecond
  @pause(900 * microsecond)
  stuck = @open(attempt, :bank, "authorize", :server)
  @now += 2700 * millisecond
  @close(stuck)
  @now = deadline
  @close(attempt)
  @spans[attempt].has_failed = true

  @work(charge, "back off", 250)
  @query(charge, :bank, "authorize", 480)
}

// Nobody waits for the mail. One of the mailer's spans never arrived, so its child has no parent.
fn Recorder.send_mail(edit self, order: Size) {
  publish = @open(order, :checkout, "publish order", :producer)
  @pause(4 * millisecond)
  @close(publish)
  resume = @now
  job = @open(publish, :mailer, "send receipt", :consumer)
  @work(job, "fill template", 60)
  @work(job, "SMTP send", 700)
  @spans[@spans.size - 1].parent_id = "00000000deadbeef"
  @close(job)
  @now = resume
}

// Records both sides of a call from `parent`, with the network's delay between them.
fn Recorder.call(edit self, parent: Size, to: Service, name: Str, serve: fn(edit Recorder, Size)) {
  client = @open(parent, @service_of(parent), "call {to.name}", :client)
  @pause(200 * microsecond)
  server = @open(client, to, name, :server)
  serve(edit self, server)
  @pause(100 * microsecond)
  @close(server)
  @pause(200 * microsecond)
  @close(client)
}

fn Recorder.query(edit self, parent: Size, to: Service, name: Str, typical_ms: Int) {
  @call(parent, to, name, (edit inner, _) => inner.pause(typical_ms * millisecond))
}

fn Recorder.work(edit self, parent: Size, name: Str, typical_ms: Int) {
  index = @open(parent, @service_of(parent), name, :internal)
  @pause(typical_ms * millisecond)
  @close(index)
}

fn Recorder.open(edit self, parent: Size?, service: Service, name: Str, kind: Kind) -> Size {
  @pause(if parent is none { 0 } else { 40 * microsecond })
  @spans.push(Span {
    trace_id: "demo",
    id: (@spans.size + 1).hex(16),
    parent_id: parent.map(index => @spans[index].id),
    name,
    service: service.name,
    host: service.host,
    time: Interval { start: @now, end: @now },
    kind,
  })

  @spans.size - 1
}

fn Recorder.close(edit self, index: Size) { @spans[index].time.end = @now }

fn Recorder.pause(edit self, typical: Nanos) { @now += typical * @rng.between(80, 120) / 100 }

fn Recorder.service_of(self, index: Size) -> Service {
  Service.from_name(@spans[index].service) else panic("`open` takes the name from a Service")
}
