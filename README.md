# waterfall

A zoomable waterfall of one slow request, in the terminal. It corrects the hosts' clocks where they disagree, marks the critical path (the work that was actually being waited for) and shows each service's share of it.

```
 900 ms · 8 spans · 1 flagged · 1 clock corrected · trace 5b8efff798038103d269b…
▄▄▄▄▄▄▄▄▄▄▄▄▄▄▄▄▄▄▄▄▄▄▄▄▄▄▄▄▄▄▄▄▄▄▄▄▄▄▄▄▄▄▄▄▄▄▄▄▄▄▄▄▄▄▄▄▄▄▄▄▄▄▄▄▄▄▄▄▄▄▄▄▄▄▄▄▄▄▄▄
 At 450 ms, showing 900 ms           ▏0 ms    ▏200 ms     ▼      ▏600 ms
 Path piece 4/9: 440 ms              ████users█████████████████████web██████████
 ▾ web POST /login            900 ms █━━━━━━━━━━━━━━━━━━━━━━━━━━━━━█━━━━━━━━━━━█
  ▾ web call auth             600 ms ━━━━━━━━━━━━━━━━━━━━━━━━━━━━━█
   ▾ auth verify password     590 ms ██━━━━━━━━━━━━━━━━━━━━━━██████
    ▾ auth call users         450 ms   █━━━━━━━━━━━━━━━━━━━━━
       users SELECT user      440 ms   ██████████████████████
    web load banner           170 ms  ┄┄┄┄┄┄┄┄┄           │
    web render                240 ms                      │        █████████████
!  audit record login        60.0 ms                      │           ┄┄┄┄

╭ Span 0000000000000003 ───────────────╮╭ Shares of the critical path ─────────╮
│verify password                       ││service         time  of view  overall│
│auth on auth-1, moved +245 ms         ││users         440 ms    48.9%    48.9%│
│Lasts 590 ms from 20.00 ms            ││web           310 ms    34.4%    34.4%│
│On the path for 590 ms (65.6%)        ││auth          150 ms    16.7%    16.7%│
│Its own work: 140 ms (15.6%)          ││                                      │
│                                      ││                                      │
╰──────────────────────────────────────╯╰──────────────────────────────────────╯
 ? keys  ←→ move  b biggest  t totals  +- zoom  0 all  c path  f flags  q quit
```

## Running it

    stet build                      # writes tmp/main
    tmp/main --demo                 # a made-up checkout: nine seconds and 3,233 spans
    tmp/main examples/login.json    # the trace above

The file may be OpenTelemetry's JSON (one document, or one on each line as its collector writes them) or Jaeger's JSON download. If it holds several traces, the slowest is shown, and `--trace ID` picks another.

In the demo, press `x` to hide the short spans, `b` a few times to see what took longest, `t` for the small query that adds up to more, `r` to see the clocks as they were recorded, and `f` for what couldn't be fixed.

| Keys | What they do |
|-|-|
| `←` `→` or `h` `l` | Move the cursor along the critical path, selecting the span that was being waited for |
| `n` `p` | Go to the path's next or previous piece |
| `b` `B` | Zoom to its biggest pieces in turn, or back |
| `+` `-` | Zoom in or out at the cursor |
| Enter or `z`, `0` | Zoom to the selected span, or to the whole request |
| `↑` `↓` or `k` `j`, PgUp, PgDn, Home, End | Select a span |
| Space, `c` | Fold the selected span, or show only the spans on the path |
| `x` | Hide the short spans, or show them again |
| `f` `F` | Go to the next or previous flagged span |
| `r` | Switch between the corrected and the recorded clocks |
| `t` | List the operations, with their totals. The keys that select a span move its mark, and Esc, `t` or `q` closes it |
| Enter in that list, Esc | Focus on the marked operation, or end the focus |
| `s`, `o`, `?` | List all of the shares, the clocks' offsets or the keys. PgUp and PgDn scroll a long list |
| `q` | Quit |

In a bar, `█` is the span's own work on the critical path, `━` is waiting for a child that's on it, and `┄` is work that wasn't being waited for. `!` marks a flagged span and `✗` a failed one. The second line is the whole request, with the part that's in view raised.

[NOTES.md](NOTES.md) has the exact rules for the path, the clocks, short spans and operations.

## What's proved

These hold for every trace that opens, both as recorded and as corrected. They start from the spans as they were read, so they don't show that all of a file's spans were read, or that each got the right host. Reading and drawing are only tested.

**The path**
- The pieces of the critical path follow one another from the request's start to its end, and add up to its duration exactly. Each lies within the span that it's blamed on. That this is the span that was waited for is only tested.
- Each service on the path has one share, which is exactly the time of its pieces, and the shares add up to the request's duration.
- An exact copy of an earlier span is never the request, and is never on the path.

**Operations**
- Every span is in one operation, which is in the span's own service.
- A service's operations add up exactly to the time of its pieces, both overall and in view. Finding the pieces that are in view is only tested.
- A focus begins with exactly one row for each of its spans, whatever was hidden before. Beginning or ending one changes no shift, flag, path or overall share, and doesn't switch the clocks.

**Short spans**
- `x` never hides a span that failed or isn't short, or any ancestor of one.
- It hides all other spans. That the rows are kept up to date after each key, `x` included, is only tested.
- Turning `x` on or off changes nothing but the rows and the selection. The path, the shares, the flags, the folds, the focus, the cursor and the zoom stay as they were.

**Parents and flags**
- A span's parent is the first span in the file with the id that it names. It has none only if it names none, if no span has that id, or if it's its own ancestor and the loop was cut there.
- A span is flagged as starting before that parent, or as ending after a parent that it answers, exactly when it does, and by the exact amount. A span where a loop was cut is flagged for that instead.
- A span is flagged for a missing parent, a repeated id or a bad end exactly when it has one.

**Clocks**
- A correction moves all of a host's spans equally, and changes no duration or anything else about them. The request's host isn't moved.
- Not counting copies, a child starts before its parent after a correction only if it did as recorded, and no more spans are out of order than were. That doesn't make the correction right: one bad timestamp can still move a correct clock, and so change the shares.
- A trace that has no contradictions, not counting copies, isn't moved.

**The viewer**
- It opens with exactly one row for each span that was read, whatever has become of its parent.
- The cursor stays within the stretch of time that's shown.

## What's only tested

- Which span each moment is blamed on, against a plain search. The generated traces have shared ids, copies, bad ends, spans that only follow from their parents, ties, and overruns on both sides of each limit. Each span's time on the path is compared with the pieces. Generated loops of queries check that they keep their time beside background work that ends further away, and when their starts are rounded.
- That exact copies change neither the request, the shifts, the rest of the path nor the shares, on generated traces.
- That a correction does any good, since moving nothing would meet all that's proved. The vote between two hosts is compared with a search of every shift, and the solver with a plain one on up to twelve hosts. Generated traces of up to forty hosts check that every call is put right when only the clocks are wrong, and that a host that nothing holds back is still moved when no call may be overruled. Which group wins among three or more hosts is tested on examples.
- That an answer which closes late is moved to its call, against a plain search between two hosts and a plain solver among five. Generated traces check that if only the clocks are wrong, every such answer starts during its call.
- The order in which hosts move, and that wrong clocks which the request couldn't wait for move no others, on generated traces with background work.
- That every loop of parents is cut, at its longest span, and which span is the request. Both are compared with a plain search, and neither is changed by a correction of a generated trace.
- Reading files, which includes deciding which ids are the same, a span's host and kind, and whether its end is bad. Generated traces are written in both formats and read back. So are resources with any mix of lists, and names that are numbers.
- Which words are ids, and so which spans are one operation. Each operation's own figures, and the list's order, are compared with a count of every tick, with either clocks. Generated traces check that exact copies change nothing in the list.
- Which other rows a focus shows, which folds it opens, which span it selects, which pieces it visits and when it ends, on generated traces and actions.
- That the rows follow `x` after each key, which span it selects, that the same pieces are visited, and when a flag or a focus turns it off, on generated traces and actions.
- The order and nesting of the rows, which rows are left after folding or switching clocks, the shares of a zoomed view, which figures fit beside the names, the keys and all that's drawn. Figures on the screen are rounded, so they may not add up as the exact ones do.
- That opening a trace finishes, with no overflow or other panic. Generated traces try times as far apart as a file can give. test/run.stet opens traces of 100,000 spans, one wide, one deep and one whose children overlap, which take under a second each, and the wide one sent twice. Contradictions cost more: 100,000 spans with random errors across 1,000 hosts took from 2 to 9 seconds.
- That one wrong clock doesn't slow the opening. The script tries each of two clocks, both ways, on four kinds of trace with 100,000 spans and about 4,900 hosts. It allows four times as long as with right clocks, and a second more. Timed by hand, such traces took from 0.5 to 1.5 seconds.
- That the list of operations is quick. The script lists and focuses 100,000 spans, in one operation and all different, but allows each step 30 seconds. Timed by hand, such traces opened in about 0.5 seconds and their lists in 0.3 or less, and the mark moved in 2 ms.
- That `x` is quick. The script presses it on 100,000 spans, wide and deep, with the same 30 seconds. Timed by hand, it took from 25 to 60 ms, even in a chain of short spans that ends in a failed one.
