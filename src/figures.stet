// The figures that stand beside a name, in the tables of shares and in the list of operations.
import ./readable
import ./span { Nanos }

// Time on the critical path: on the part that's in view, and on all of it.
pub data PathTime { in_view: Nanos, overall: Nanos }

pub table Figure | title: Str {
  time           | "time"
  of_view        | "of view"
  overall        | "overall"
}

// `part` is a service's or an operation's time, and `whole` is that of them all.
pub fn Figure.text(self, part: PathTime, whole: PathTime) -> Text {
  match self {
    :time => readable.duration(part.in_view)
    :of_view => readable.percent(part.in_view, whole.in_view)
    :overall => readable.percent(part.overall, whole.overall)
  }
}
