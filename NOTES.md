# Notes

## Open questions about the spec
None.

## Rules that must always hold
1. The pieces of the critical path add up to the request's duration exactly, with no gap or overlap, and so do the services' shares. A service's operations add up exactly to its share, in view and overall, with either clocks.
2. No span is blamed for time when it wasn't running.
3. A clock correction moves all of a host's spans equally, and changes no durations.
4. Not counting copies, a correction never makes a child start before its parent if it didn't as recorded, and never leaves more spans out of order than there were. A trace with no contradictions isn't moved. This comes before any majority.
5. If the calls can all be put in order by moving only hosts that the request couldn't wait for, no other host moves, except for an answer that's longer than its client call.
6. Every contradiction that's left is flagged.
7. Every span has exactly one row, even if its parent is missing.
8. Exact copies of spans never change the request, a clock's shift, the critical path, a share or the list of operations.
9. A focus begins with one row for each of its spans, and never changes a shift, a flag, the path or an overall share.
10. `x` changes no figure: the path, the shares, the operations' totals and the counts of spans and flags are the same with it on or off.
11. `x` never hides a span that failed or isn't short, or any ancestor of one.
12. A trace of 100,000 spans opens in about a second, however its children overlap on one host, and even if one clock is wrong either way. So does its list of operations, whether they're one or all different, and moving in that list feels immediate. `x` takes under a second, however deeply the spans nest. A trace with over 5,000 hosts may be slow to open.

## Other rules
**The request**
- It's the longest span that names no parent. If there's none, it's the longest whose parent is missing or circular.
- Other spans without a known parent are listed after it, with their descendants. They move with their hosts' clocks, and are never on the critical path.

**The critical path**
- README.md says which child was waited for. Of two with the same start and end, it's the later in the file.
- If a child is blamed only up to some moment, its own children are still chosen by going backward from its own end.
- A consumer span, or one that Jaeger says follows from its parent, is never waited for. One that follows keeps its kind, so if it's a client call, its server is checked like any other.
- Time that no awaited child covers is the span's own. So a call's time on the network is in the caller's share.

**Clocks**
- A span is out of order if it starts before its parent, or if it's a server span that ends after the parent that it answers, as README.md defines that. So a clock that runs ahead is corrected, as well as one that's behind. Any other child may outlive its parent.
- Between two hosts, the shift that most of their calls agree on wins, whichever host made them. A server span that was in order may then end after its caller, and is flagged.
- Only shifts that keep rule 4 for those two hosts' own calls can win. If the majority's doesn't, the best one that does is taken.
- In a tie, what was in order as recorded stays so, as far as it can. After that, the smaller difference between the two clocks wins.
- A server span that's longer than the parent that it answers is out of order at any shift. In the vote, it agrees with every shift at which it doesn't start early.
- Only a client call draws such a span back to its start, as README.md says, and a proxy's own span doesn't. A call of no length has room for it just at its start. To start several such spans with their calls, their callers' correct clocks may each be moved by a network delay.
- Each host moves as little as it can, in the order that README.md gives. So a corrected clock may still be off by a call's network delay, and a correct one that it calls may be moved by that much.
- A host has one shift for the whole trace. Drift, or a clock that's reset partway, leaves flagged spans.
- A span's host is the first of `host.name`, `host.id`, `k8s.node.name`, `k8s.pod.name` and `service.instance.id`, then in Jaeger's format `hostname` and `ip`, and failing those its service. A pod's name goes with its namespace, and an instance's id with its service and that service's namespace, as in `web/1`.
- In an attribute or tag that names a host or a service, a whole number counts as its decimal digits, with or without quotes. So does a float that's whole, such as `7.0`. In Jaeger's `ip`, a number from 0 to 2^32 − 1 is that IPv4 address, also with or without quotes.

**Files and damaged traces**
- A file is read line by line if its first line that isn't blank is JSON by itself, and more follow. Blank lines and a collector's lines of metrics or logs are passed over, and the first line of anything else that can't be read is refused by its number.
- Any other file is read as one document. So if the first line is damaged, the refusal gives the line and column where the JSON stops making sense, which may be in a later line that's sound.
- A resource's spans are those under `scopeSpans`, and then those under its older name, `instrumentationLibrarySpans`. If it has none, but has some other list that isn't empty, the file is refused with where and why.
- Hexadecimal ids are the same in either case, in a file and after `--trace`, and are shown in lower case.
- A loop of parents is cut at its longest span, which is flagged.
- If spans share an id, the first in the file gets the children, and the others are flagged.
- An exact copy equals an earlier span of its trace in id, parent, whether it follows from it, name, service, host, kind, status and times. It has its own row and flags, but is never on the critical path and has no say in the clocks. Spans are compared as they're read, so a status is only failed or not, and all bad ends are alike.
- A span that ends before it starts, or in OpenTelemetry's format has no end, is shown with no length and flagged. In Jaeger's format, a duration from 2^63 to 2^64 is a negative one.
- A file with a span that can't be read, or whose last line is cut short, is refused whole, with where and why, and exit code 1.

**The screen**
- In a span's, a service's or a host's name, each tab, line feed or carriage return is shown as one space. Names that only look alike are still different.
- The shares and the selected span's details are left out on a screen of fewer than 18 rows.
- Where a name would have fewer than 10 columns, the panel of shares leaves out `time`, and then, if that isn't enough, `overall`. So does the list of all shares, which has all three figures down to a screen of 41 columns.
- The panel of shares has the services that are in view. The list of all shares has every service on the path, the largest overall first. In both, `time` is the time that's in view.
- `b` and `B` go on from the piece that they last zoomed to if the cursor is on it and the view is where they put it, even if the cursor has been away. Otherwise they start again from the biggest piece. They also start again after any other zoom, a switch of clocks, or the start or end of a focus, even if the view is the same.
- Moving along the path into a folded span selects the fold. Going to a flagged span undoes whatever hides it.

**Operations and focus**
- A UUID is five whole words of 8, 4, 4, 4 and 12 hexadecimal digits, joined by hyphens. A `*` that was already in a name is the same as one that stands for an id.
- Tied services and names are ordered by their bytes, so capitals come first.
- No time is written as `0 ns`. `of view` is `-` if none of the path is in view, and `overall` is `-` if the request has no length.
- The list's 20 columns are for the service, a space and the name together. If all of those are shorter, a figure is left out only where it would cut one. `of view` is left out only where it can't be whole.
- While the list is open, the waterfall's other keys do nothing. If the path has over 10,000 pieces, the waterfall and the panels aren't drawn behind the list, so that rule 12 holds.
- A focus opens only the folds above its spans. Ending it doesn't bring back those folds, `c` or `x`.
- The bottom line cuts the operation's name before it cuts the words about Esc.

**Short spans**
- A flag doesn't keep a short span's row, even if it's for a missing parent. `f` and `F` still reach it.
- If `x` hides the selected span and all of its ancestors, the request is selected.
- In a request with no length, no span is short.
- A focus turns `x` off just where `x` hides one of that operation's spans.
- Pressed during a focus, `x` hides the operation's short spans too, and the focus goes on.
