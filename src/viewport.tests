fn between(start: Int, end: Int) -> Interval { Interval { start, end } }

fn whole() -> Viewport { Viewport.new(between(0, 1999), between(0, 800)) }

test "zooming centers on the cursor, as far as the bounds allow" {
  var viewport = whole()
  viewport.move_to(700)
  expect viewport.window == between(0, 800)
  viewport.zoom_in()
  expect viewport.window == between(500, 900) and viewport.cursor == 700
  viewport.zoom_out()
  viewport.zoom_out()
  expect viewport.window == between(0, 1600)
  viewport.zoom_out()
  expect viewport.window == between(0, 2000) and viewport.cursor == 700
}

test "zooming in stops at a nanosecond, and can be undone from there" {
  var viewport = whole()
  for _ in 0..20 { viewport.zoom_in() }
  expect viewport.window == between(400, 401)
  viewport.zoom_out()
  expect viewport.window.length() == 2 and viewport.cursor == 400
}

test "the window slides once the cursor reaches its edge" {
  var viewport = whole()
  for _ in 0..19 { viewport.step(1) }
  expect viewport.cursor == 780 and viewport.window == between(0, 800)
  viewport.step(1)
  expect viewport.cursor == 800 and viewport.window == between(20, 820)
  for _ in 0..50 { viewport.step(-1) }
  expect viewport.cursor == 0 and viewport.window == between(0, 800)
}

test "revealing a time moves as little as it can" {
  var viewport = whole()
  viewport.reveal_part_of(between(100, 500))
  expect viewport == whole()
  viewport.reveal_part_of(between(700, 1900))
  expect viewport.cursor == 750 and viewport.window == between(0, 800)
  viewport.reveal_part_of(between(1000, 1100))
  expect viewport.cursor == 1050 and viewport.window == between(650, 1450)
}

test "fitting shows all of a time, with the cursor in it" (from: u16, length: u8) {
  start = Int(from) % 2000
  time = between(start, min(start + Int(length), 1999))
  var viewport = whole()
  viewport.fit(time)
  expect time.or_instant().overlap(viewport.window) == time.or_instant()
  expect time.or_instant().has(viewport.cursor)
  expect viewport.window.length() <= 2 * time.length() + 2
}
