# Notes

## Open questions about the spec
None.

## Rules that must always hold
1. The pieces of the critical path add up to the request's duration exactly, with no gap or overlap, and so do the services' shares. A service's operations add up exactly to its share, in view and overall, with either clocks.
2. No span is blamed for time when it wasn't running.
3. A clock correction moves all of a host's spans equally, and changes no durations.
4. Not counting copies, a correction never makes a child start before its parent if it didn't as recorded, and never leaves more spans out of order than there were. A trace with no contradictions isn't moved. This comes before any majority.
5. If the calls can all be put in order by moving only hosts that the request couldn't wait for, no other host moves, except for an answer that closes late for its client call.
6. Every contradiction that's left is flagged.
7. Every span has exactly one row, even if its parent is missing.
8. Exact copies of spans never change the request, a clock's shift, the critical path, a share or the list of operations.
9. A focus begins with one row for each of its spans, and never changes a shift, a flag, the path or an overall share.
10. `x` changes no figure: the path, the shares, the operations' totals and the counts of spans and flags are the same with it on or off.
11. `x` never hides a span that failed or isn't short, or any ancestor of one.
12. A trace of 100,000 spans opens in about a second, however its children overlap on one host, and even if one clock is wrong either way. So does its list of operations, whether they're one or all different, and moving in that list feels immediate. `x` takes under a second, however deeply the spans nest. A trace with over 5,000 hosts may be slow to open.

## Other rules
**The request**
- It's the longest span that names no parent. If there's none, it's the longest whose parent is missing or circular.
- Other spans without a known parent are listed after it, with their descendants. They move with their hosts' clocks, and are never on the critical path.

**Which child was waited for**
- The path is found by going backward from a moment, which is a span's end or the start of the child that came next. The child that was waited for is the one whose end is nearest to that moment, before or after it. A tie goes to the earlier end, then to the longer child, and then to the later in the file.
- Only children that started before that moment and count as finished can be chosen. A child counts as finished if at most a tenth of it is left, or if what's left is at most 1 ms and at most half of it.
- The exception is a client call or a failed span, which waits at its own end for its last child to finish, even one that outlives it, as after a timeout.
- A child is blamed only up to that moment, but its own children are still chosen by going backward from its own end.
- A consumer span, or one that Jaeger says follows from its parent, is never waited for.
- Time that no awaited child covers is the span's own. So a call's time on the network is in the caller's share.

**Which spans are out of order**
- A span is out of order if it starts before its parent, or if it's a server span that ends after a parent that it answers.
- A server span answers a client call on any host, even one that only follows from its own parent. It also answers any other parent on a different host, such as a proxy's own span, unless that's a producer. It never answers a parent that failed or has a bad end, or one that it only follows from.

**Which calls are believed**
- Between two hosts, the shift that most of their calls agree on wins, whichever host made them. A server span that was in order may then end after its caller, and is flagged.
- Only shifts that keep rule 4 for those two hosts' own calls can win. If the majority's doesn't, the best one that does is taken.
- In a tie, what was in order as recorded stays so, as far as it can. After that, the smaller difference between the two clocks wins.
- Where calls among three or more hosts conflict, the larger group of calls wins, and in a tie the one that's in order. A group is the calls between two hosts that their vote leaves in order, or those that it puts right, or those that it overrules. Calls that stay out of order by their own vote come last.
- Groups are weighed one against one, so the result isn't always the fewest flags, and one group can overrule several smaller ones. If that would leave more spans out of order than there were, then throughout the trace no call that was in order is overruled, even by its own two hosts' majority.

**Which clock moves**
- The request's host is never moved. The others move in turn, each as little as it can.
- Those with a span that the request could wait for go first, in the order of those spans' recorded rows. That's a descendant of the request with no consumer or follows-from span on the way down, counting itself. The other hosts follow, in the order of their first recorded rows.
- A host has one shift for the whole trace. Drift, or a clock that's reset partway, leaves flagged spans.

**Answers that close late**
- An answer closes late if it's longer than the parent that it answers. It's flagged at any shift, and in the vote it agrees with every shift at which it doesn't start early.
- If that parent is a client call on another host, and the correction would leave the answer starting at or after the call's end, the clocks move until the two start together, or as nearly as the other calls allow. A call of no length has room for it just at its start. A proxy's own span draws no answer back.
- Such a move overrules no other call, and if they leave the answer no room to start during its own, it moves nothing. An answer that such a move would leave behind is treated the same way.
- Where these answers conflict, any that already start during their calls stay so, and the rest go in the order of their recorded rows. In that order each gets room to start during its call, and then in that order each gets as near to its call's start as it can.
- They aren't counted, so one answer with a bad timestamp can move a correct clock, and shut out many later ones. A later one may also be left starting in its call's last nanosecond. To start several with their calls, their callers' correct clocks may each be moved by a network delay.

**Hosts**
- A span's host is the first of `host.name`, `host.id`, `k8s.node.name`, `k8s.pod.name` and `service.instance.id`, then in Jaeger's format `hostname` and `ip`, and failing those its service. A pod's name goes with its namespace, and an instance's id with its service and that service's namespace, as in `web/1`.
- In an attribute or tag that names a host or a service, a whole number counts as its decimal digits, with or without quotes. So does a float that's whole, such as `7.0`. In Jaeger's `ip`, a number from 0 to 2^32 − 1 is that IPv4 address, also with or without quotes.

**Files and damaged traces**
- A file is read line by line if its first line that isn't blank is JSON by itself, and more follow. Blank lines and a collector's lines of metrics or logs are passed over, and the first line of anything else that can't be read is refused by its number.
- Any other file is read as one document. So if its first line is cut short or otherwise isn't JSON, the refusal gives the line and column where the JSON stops making sense, which may be in a later line that's sound.
- A resource's spans are those under `scopeSpans`, and then those under its older name, `instrumentationLibrarySpans`. If it has none, but has some other list that isn't empty, the file is refused with where and why.
- Hexadecimal ids are the same in either case, in a file and after `--trace`, and are shown in lower case.
- A loop of parents is cut at its longest span, which is flagged.
- If spans share an id, the first in the file gets the children, and the others are flagged.
- An exact copy equals an earlier span of its trace in id, parent, whether it follows from it, name, service, host, kind, status and times. It has its own row and flags, but is never on the critical path and has no say in the clocks. Spans are compared as they're read, so a status is only failed or not, and all bad ends are alike.
- A span that ends before it starts, or in OpenTelemetry's format has no end, is shown with no length and flagged. In Jaeger's format, a duration from 2^63 to 2^64 is a negative one.
- A file with a span that can't be read, or whose last line is cut short, is refused whole, with where and why, and exit code 1.

**The screen**
- In a span's, a service's or a host's name, each tab, line feed or carriage return is shown as one space. Names that only look alike are still different.
- The shares and the selected span's details are left out on a screen of fewer than 18 rows.
- Where a name would have fewer than 10 columns, the panel of shares leaves out `time`, and then, if that isn't enough, `overall`. So does the list of all shares, which has all three figures down to a screen of 41 columns.
- The panel of shares has the services that are in view. The list of all shares has every service on the path, the largest overall first. In both, `time` is the time that's in view.
- The list of offsets has the largest first, and equal ones in the order of their hosts' first recorded rows.
- `b` and `B` go on from the piece that they last zoomed to if the cursor is on it and the view is where they put it, even if the cursor has been away. Otherwise they start again from the biggest piece. They also start again after any other zoom, a switch of clocks, or the start or end of a focus, even if the view is the same.
- Folds, `c` and `x` don't change which pieces the keys visit. In place of a hidden span, its nearest ancestor that's shown is selected, or the request if there's none. Going to a flagged span undoes whatever hides it.

**Operations**
- Spans are one operation if they have the same service and the same name, once each id in the name is replaced by `*`. A `*` that was already in a name is the same as one that stands for an id.
- An id is a UUID, a word of digits alone, or a word of 16 or more hexadecimal digits, in either case. A word is a whole run of ASCII letters and digits, so `shard_07` is `shard_*`, but `item7` stays as it is. A UUID is five whole words of 8, 4, 4, 4 and 12 hexadecimal digits, joined by hyphens.
- The list has every operation, the largest `time` first. That's its spans' own time on the part of the path that's in view. Ties go by `overall`, and then by the bytes of the service and the name, so capitals come first.
- `calls`, such as `3/4`, is how many of its spans have some of that time, out of all that the trace has, not counting exact copies.
- No time is written as `0 ns`. `of view` is `-` if none of the path is in view, and `overall` is `-` if the request has no length.
- To keep 20 columns for the service, a space and the name together, a narrow list leaves out `time`, then `overall`, then `calls`. If all of those are shorter, a figure is left out only where it would cut one. `of view` is left out only where it can't be whole.
- While the list is open, the waterfall's other keys do nothing. If the path has over 10,000 pieces, the waterfall and the panels aren't drawn behind the list, so that rule 12 holds.

**Focus**
- A focus shows only the request, that operation's spans and their ancestors, with the span that has the most own time on the path selected. `n`, `p`, `b` and `B` visit only its pieces of the path.
- It opens only the folds above its spans, and turns `c` off. It turns `x` off just where `x` hides one of its spans. Ending it doesn't bring back those folds, `c` or `x`.
- Going to a flagged span that it hides ends it.
- The bottom line cuts the operation's name before it cuts the words about Esc.

**Short spans**
- A span is short if it lasts less than 1% of the request, whatever the zoom or the clocks. In a request with no length, no span is short.
- `x` hides the short spans, and the top line then says `long only`. A short span counts as long if it failed, or if it has a descendant that counts as long, even one that's hidden for another reason. A flag doesn't keep its row, even if it's for a missing parent.
- Space and `c` hide more rows beside `x`. Pressed during a focus, `x` hides the operation's short spans too, and the focus goes on.
- `x` stays on until it's pressed again, or a flagged span or a focus needs a row that it hides.
