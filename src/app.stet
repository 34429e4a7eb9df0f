// What the user is looking at, and what they can do to it. This module knows nothing about the
// screen.
import ./span { Span }

pub type App { pub readonly spans: List<Span> }

pub fn App.new(take spans: List<Span>) -> App { App { spans } }
