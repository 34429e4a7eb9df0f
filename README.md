# waterfall

waterfall shows where one slow request spent its time, in the terminal. It reads the request's trace, in which each span is a timed piece of work with a parent and a host. It corrects the hosts' clocks where they disagree, marks the critical path, which is the work that was actually being waited for, and gives each service's share of that path.

## Finding where a request spent its time

Build the program, and open the example:

    stet build
    tmp/main examples/login.json

On a terminal of 80 columns and 24 rows, it opens like this:

```
 900 ms · 8 spans · 1 flagged · 1 clock corrected · trace 5b8efff798038103d269b…
▄▄▄▄▄▄▄▄▄▄▄▄▄▄▄▄▄▄▄▄▄▄▄▄▄▄▄▄▄▄▄▄▄▄▄▄▄▄▄▄▄▄▄▄▄▄▄▄▄▄▄▄▄▄▄▄▄▄▄▄▄▄▄▄▄▄▄▄▄▄▄▄▄▄▄▄▄▄▄▄
 At 450 ms, showing 900 ms           ▏0 ms    ▏200 ms     ▼      ▏600 ms
 Path piece 4/9: 440 ms              ████users█████████████████████web██████████
 ▾ web POST /login            900 ms █━━━━━━━━━━━━━━━━━━━━━━━━━━━━━█━━━━━━━━━━━█
  ▾ web call auth             600 ms ━━━━━━━━━━━━━━━━━━━━━━━━━━━━━█
   ▾ auth verify password     590 ms ██━━━━━━━━━━━━━━━━━━━━━━██████
    ▾ auth call users         450 ms   █━━━━━━━━━━━━━━━━━━━━━
       users SELECT user      440 ms   ██████████████████████
    web load banner           170 ms  ┄┄┄┄┄┄┄┄┄           │
    web render                240 ms                      │        █████████████
!  audit record login        60.0 ms                      │           ┄┄┄┄



╭ Span 0000000000000001 ───────────────╮╭ Shares of the critical path ─────────╮
│POST /login                           ││service         time  of view  overall│
│web on web-1                          ││users         440 ms    48.9%    48.9%│
│Lasts 900 ms from 0 ns                ││web           310 ms    34.4%    34.4%│
│On the path for 900 ms (100.0%)       ││auth          150 ms    16.7%    16.7%│
│Its own work: 60.0 ms (6.7%)          ││                                      │
│                                      ││                                      │
╰──────────────────────────────────────╯╰──────────────────────────────────────╯
 ? keys  ←→ move  b biggest  t totals  +- zoom  0 all  c path  f flags  q quit
```

Each row is a span. In its bar, `█` is the span's own work on the critical path, `━` is waiting for a child that's on the path, and `┄` is work that nobody was waiting for. The second line is the whole request, with the part that's in view raised.

1. Read the shares at the bottom right. The login took 900 ms, and the users service has 440 ms of that.
2. Press `b` to zoom to the biggest piece of the path, which is the query `SELECT user`. Press it again for the next biggest, which is 240 ms of `render`.
3. Press `0` to see the whole request again, and `t` to add up the time by operation. An operation is the spans of one service that have the same name but for its ids, such as `GET /users/*`, so this finds small calls that add up. Esc closes the list.
4. Press `f` to go to a flagged span, which is one that's damaged or still out of order. The panel on the left says that this one's parent is missing. A flagged span's row has `!`, and a failed one's has `✗`.
5. Press `q` to quit.

Your own file may be OpenTelemetry's JSON, as one document or as its collector's lines, or Jaeger's JSON download. If it holds several traces, the slowest is shown, and `--trace ID` picks another. For a larger example, `tmp/main --demo` opens a made-up checkout of nine seconds and 3,233 spans, where `x` hides the short ones.

| Keys | What they do |
|-|-|
| `←` `→` or `h` `l` | Move the cursor along the critical path, selecting the span that was being waited for |
| `n` `p` | Go to the path's next or previous piece |
| `b` `B` | Zoom to its biggest pieces in turn, or back |
| `+` `-` | Zoom in or out at the cursor |
| Enter or `z`, `0` | Zoom to the selected span, or to the whole request |
| `↑` `↓` or `k` `j`, PgUp, PgDn, Home, End | Select a span |
| Space, `c` | Fold the selected span, or show only the spans on the path |
| `x` | Hide the short spans, which last under 1% of the request, or show them again |
| `f` `F` | Go to the next or previous flagged span |
| `r` | Switch between the corrected and the recorded clocks |
| `t` | List the operations, with their totals. The keys that select a span move its mark, and Esc, `t` or `q` closes it |
| Enter in that list, Esc | Focus on the marked operation, or end the focus |
| `s`, `o`, `?` | List all of the shares, the clocks' offsets or the keys. PgUp and PgDn scroll a long list |
| `q` | Quit |

## What's proved

These hold for every trace that opens, both as recorded and as corrected. They start from the spans as they were read, so they don't show that all of a file's spans were read, or that each got the right host.

Below, a server span *answers* the call that it serves. A span is *out of order* if it starts before its parent, or ends after a parent that it answers. An *exact copy* repeats an earlier span, as when an exporter retries.

**The path**
- The pieces of the critical path follow one another from the request's start to its end, and add up to its duration exactly. Each lies within the span that it's blamed on. That this is the span that was waited for is only tested.
- Each service on the path has one share, which is exactly the time of its pieces, and the shares add up to the request's duration.
- An exact copy of an earlier span is never the request, and is never on the path.

**Operations**
- Every span is in one operation, which is in the span's own service.
- A service's operations add up exactly to the time of its pieces, both overall and in view. Finding the pieces that are in view is only tested.
- A focus begins with exactly one row for each of its spans, whatever was hidden before. Beginning or ending one changes no shift, flag, path or overall share, and doesn't switch the clocks.

**Short spans**
- `x` never hides a span that failed or isn't short, or any ancestor of one.
- `x` hides all other spans. That the rows are kept up to date after each key, `x` included, is only tested.
- Turning `x` on or off changes nothing but the rows and the selection. The path, the shares, the flags, the folds, the focus, the cursor and the zoom stay as they were.

**Parents and flags**
- A span's parent is the first span in the file with the id that it names. It has none only if it names none, if no span has that id, or if it's its own ancestor and the loop was cut there.
- A span is flagged as starting before that parent, or as ending after a parent that it answers, exactly when it does, and by the exact amount. A span where a loop was cut is flagged for that instead.
- A span is flagged for a missing parent, a repeated id or a bad end exactly when it has one.

**Clocks**
- A correction moves all of a host's spans equally, and changes no duration or anything else about them. The request's host isn't moved.
- Not counting copies, a child starts before its parent after a correction only if it did as recorded, and no more spans are out of order than were.
- A trace that has no contradictions, not counting copies, isn't moved.

**The viewer**
- The viewer opens with exactly one row for each span that was read, whatever has become of its parent.
- The cursor stays within the stretch of time that's shown.

## What's only tested

- Reading a file is only tested. That includes which ids are the same, each span's host and kind, and whether its end is bad.
- Which span is the request, where a loop of parents is cut and which span each moment is blamed on are only tested. So is each span's time on the path.
- That a correction does any good is only tested, since moving nothing would meet all that's proved. That includes which calls are believed, which clock moves and where an answer that closes late ends up.
- That exact copies change neither the shifts, the rest of the path, the shares nor the list of operations is only tested.
- Which spans are one operation, each operation's own figures and their order are only tested. So are the shares of a zoomed view.
- What the keys do is only tested, apart from what's said above. That includes the order of the rows, which of them are left after a fold, a focus or a switch of clocks, and what's selected.
- All that's drawn is only tested. Figures on the screen are rounded, so they may not add up as the exact ones do.
- That a trace opens without a crash, and how quickly, are only tested. A trace of 100,000 spans opens in about a second, even if one clock is wrong. With random errors across 1,000 hosts, it has taken from 2 to 9 seconds.

## When a share can be wrong with no flag

A trace doesn't say what a span was waiting for, or whose clock is right, so the program goes by the times. Even with `0 flagged`, these can mislead it.

**The wrong work is blamed**
- Background work that happens to end just as its parent goes on is blamed as if it had been waited for.
- A child that was waited for gets nothing if its span was closed well after its parent went on.
- A wrapper span that closes early hides the work below it. If a handler's span ends before the call that it began, that call's time goes to the handler's parent.
- A failed request is taken to have waited for its last child to finish, so it can blame its background work.

**A clock is left wrong, or the wrong one is moved**
- A clock that's ahead behind a call that timed out isn't corrected. The answer may then seem to start after the call has ended, and the caller gets its time.
- A call that nobody waited for, and that has no client span, can be mistaken for a wrong clock.
- A clock that only background work or a failed call reaches can be mistaken for the right one.
- One bad timestamp can move a correct clock, and so change the shares.
- A corrected clock may still be off by a call's network delay, and a correct one that it calls may be moved by that much.

**The file is misread**
- Jaeger's `parentSpanID` is read as absent, so a span that names its parent only there is taken to have none.
- A kind that's written `SERVER` or `"2"` is read as absent, so that server's clock isn't corrected if it's ahead.
- Every number that stands alone in a name is taken for an id, so `HTTP 200` and `HTTP 500` are counted as one operation.

To check a surprising share, press `o` to see how far each clock was moved, and `r` to see the trace as it was recorded.

## The exact rules

[NOTES.md](NOTES.md) has the rules that must always hold. It also says exactly which child was waited for, which calls are believed, which clock moves and how files are read.
