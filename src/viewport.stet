// The stretch of time that's on the screen, and the cursor that moves along it.
import ./span { Interval, Nanos }

// An arrow key moves the cursor by one part in this many of the window.
const steps_per_window = 40

pub type Viewport {
  // The window never leaves these.
  pub readonly bounds: Interval,
  pub readonly window: Interval,
  pub readonly cursor: Nanos,
}
  claim @bounds.start <= @window.start <= @cursor < @window.end <= @bounds.end

// Shows `time`, with the cursor in its middle.
pub fn Viewport.new(extent: Interval, time: Interval) -> Viewport {
  window = time.or_instant()

  // The extra nanosecond makes room for a span with no length at the very end.
  bounds = Interval { start: extent.start, end: extent.end + 1 }.joined(window)
  Viewport { bounds, window, cursor: window.middle() }
}

pub fn Viewport.zoom_in(edit self) { @resize(@window.length() / 2) }

pub fn Viewport.zoom_out(edit self) { @resize(@window.length() * 2) }

// Shows `time` with a margin on each side.
pub fn Viewport.fit(edit self, time: Interval) {
  if not time.has(@cursor) { @move_to(time.middle()) }
  self = @placed(time.middle(), time.length() + time.length() / 5 + 2, @cursor)
}

pub fn Viewport.is_fitted_to(self, time: Interval) -> Bool {
  var fitted = self
  fitted.fit(time)
  fitted == self
}

pub fn Viewport.step(edit self, direction: Int) {
  distance = max(@window.length() / steps_per_window, 1) * direction
  cursor = (@cursor + distance).clamp(@bounds.start, @bounds.end - 1)

  // At the window's edge, the window slides along by the same distance.
  center = @window.middle() + if @window.has(cursor) { 0 } else { distance }
  self = @placed(center, @window.length(), cursor)
}

// If `time` is out of sight, the window is centered on it.
pub fn Viewport.move_to(edit self, time: Nanos) {
  self = @placed(if @window.has(time) { @window.middle() } else { time }, @window.length(), time)
}

// Puts the cursor somewhere in `time`, moving the cursor and the window only if they have to move.
pub fn Viewport.reveal_part_of(edit self, time: Interval) {
  if not time.has(@cursor) { @move_to((time.overlap(@window) else time).middle()) }
}

fn Viewport.resize(edit self, length: Nanos) { self = @placed(@cursor, length, @cursor) }

// Returns the viewport that's as near to this center, length and cursor as the bounds allow.
fn Viewport.placed(self, center: Nanos, length: Nanos, cursor: Nanos) -> Viewport {
  size = length.clamp(1, @bounds.length())
  start = (center - size / 2).clamp(@bounds.start, @bounds.end - size)
  window = Interval { start, end: start + size }
  Viewport { bounds: @bounds, window, cursor: cursor.clamp(window.start, window.end - 1) }
}
