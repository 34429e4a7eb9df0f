# Reviews

## 2027-01-06, at 6de2fd8

I ran the built program on a pseudo-terminal. Times below are in ms, and each service is on its own host unless it says otherwise.

**What I tried**
- 200 random traces on one host, with 50 random keys each (`x`, `c`, Space, `f`, `F`, `r` and the moves). The rows, the selection, the flags' count and the shares always matched a separate model.
- Files that were cut short, doubled, empty, linked or piped, with a byte-order mark or bad UTF-8, and in mixed versions of a format.
- Names with escape codes, tabs, wide characters or 500 KB of text, and screens from 1×1 to 400×150.
- 100,000 spans: deep, wide, in one loop, with one id, as separate traces and on up to 4,900 hosts. `x` took under 0.1 s.

Nothing panicked, and I found no fault in what `x` hides or selects.

### Bugs, worst first

1. **A batch in OpenTelemetry's older spelling is dropped without a word.**
   - Input: a file of two lines. The first has web's server span 0–1000 and its client call 100–900. The second has db's answer 110–890, under `instrumentationLibrarySpans`, the earlier name of `scopeSpans`.
   - Right: 3 spans with db at 78%, as with `scopeSpans`, or else a refusal that names line 2. NOTES.md lets only metrics and logs be passed over, and has a file refused if a span can't be read.
   - Seen: `2 spans · 0 flagged`, and web has 100%. A batch under `scope_spans` is dropped too. If every batch is in the older spelling, the message is `it has no spans`.

2. **A host that's named by a number isn't told apart, so its clock isn't corrected.**
   - Input: web's request 0–1000 has client calls 100–700 and 800–900. Instance 1 of api, whose clock is a second behind, answers the first from −890 to −310. Instance 2 answers the second at 810–890. They're named only by `service.instance.id`, as `{"intValue":"1"}` and `{"intValue":"2"}`. Or, in Jaeger's format, they're named only by `ip` tags with the numbers 167772161 and 167772162.
   - Right: two hosts, since NOTES.md uses the service only where those attributes are missing. When they're written as text, one clock is corrected, nothing is flagged and api has 66%.
   - Seen, in both formats: `1 flagged · 0 clocks corrected`, api has 8% and web 92%.

3. **A tab in a name makes the list of operations lose the name's end.**
   - Input: web `GET /` 0–1000, with the children db `SELECT price\n\tFROM books` 10–400 and db `SELECT price\n\tFROM games` 400–900 (`\n` and `\t` as in JSON). Press `t` on 120 columns.
   - Right: both names whole, as they are in the waterfall. The list's ticket says that it widens to fit long names, as far as the screen allows.
   - Seen: the list is 67 columns wide, and both rows read `db SELECT price?        FROM`, with no `…`.

4. **A damaged first line isn't refused by its number, and a sound line may be blamed.**
   - Input: the line `{"resourceSpans":[`, and then two sound batches, each on a line.
   - Right: a refusal that names line 1, as NOTES.md says. As the second line, it gives `line 2: must be JSON, but ends too soon`.
   - Seen: `must be JSON, but has a syntax error at line 3, column 1`.

### For the owner to decide

These follow the written rules, or no rule covers them, but they could mislead a user.

1. **One unset start moves correct clocks by 57 years.** Take a chain of web server 0–1000, web client 100–900, api server 110–890, api client 120–880 and db server 130–870, but with the api server's `startTimeUnixNano` as `"0"`. As recorded, db rightly has 74%. The viewer opens with api and db moved by `+20824 d`, api at 80% and db at nothing, with one flag. Should a start of 0 count as damage, as an end of 0 does?
2. **A child that starts after its parent has ended isn't flagged.** web's call 100–2100 times out, and the bank, whose clock is 3 s ahead, records its answer at 3110–5090. web gets 100%, with `0 flagged`.
3. **A failed request blames its background work.** On one host, a failed request 0–1000 has a query 20–990 and an upload 10–5000. The upload gets 99% and the query nothing, with no flag.
4. **A focus turns `x` off, and Esc doesn't bring it back.** In the demo, `x`, `t`, Enter and Esc leave it off, though the ticket says that it stays on as the other keys are used. This is the open question in NOTES.md, and it comes up with the list's very first row.
5. **`long only` can be cut from the top line,** and then nothing says that rows are hidden. In the demo it reads `lo…` on 60 columns, and `long on…` on 80 after `x`, `c` and `r`.
6. **`x` hides a short span whose parent is missing,** as its ticket implies, while SPEC.md says that such spans remain visible. It's still counted as flagged.
7. **Any span that names no parent outranks one whose parent is missing.** Beside a 9 s request with a missing parent, a stray 1 ms span becomes the request.

I also tried the limits that earlier tickets accepted, and drift. Each is as README.md or NOTES.md says. Two give a very wrong share with no flag, in a request of 0–1000:
- An upload 5–1020 beside a query 10–950, on the same host, gets 99.5%.
- An unawaited server span 900–1800, with no client span, has its correct clock moved. It gets 90%, and a query 10–890 gets nothing.

## 2027-01-07, at 1e84720

I ran the built program in tmux, and looked where the review above didn't. The code hasn't changed since that one. Times and hosts are given as they are there.

**What I tried**
- 150 random traces of calls among up to nine hosts, in both formats, with clocks wrong by up to 9 s. Nothing was left flagged, and the shares matched those with true clocks, but for four traces that were off by at most 3 ms.
- The same traces with damaged ids, parents and times, each with 300 random keys, including zooms and focuses, and with resizes. Nothing panicked.
- Wrong clocks beside timeouts, queues and fleets of pods, and 100,000 spans in tiers and meshes of up to 4,901 hosts.
- Jaeger's references, other spellings of kinds and statuses, both formats in one file, and unfinished spans that were sent again.
- Scrolling `s` and `o`, Ctrl-Z and `fg`, closing the terminal, redirected input and output, `NO_COLOR` and other kinds of terminal.

### Bugs, worst first

1. **A background worker's wrong clock takes a timed-out query off the path, with no flag.**
   - Input: web's request is 0–2200. Its client call 100–2100 fails, and db's server span for it is 110–4000. The request also has a producer span 10–20, whose consumer on worker is 5030–5090. That has a client call 5040–5080, which db answers at 45–75. Only worker's clock is wrong, by 5 s.
   - Right: db has 90.5%, as it does both with true clocks and as recorded. Moving worker by −5.00 s puts everything in order. The program does just that if the producer and its descendants come 2100 later.
   - Seen, in both formats: `0 flagged · 1 clock corrected`, and web has 100%. db's correct clock is moved by +5.00 s, so its query starts 3 s after its caller gave up.
   - This follows NOTES.md's order for moving hosts, so that rule needs a look too. But the same line says that a correct clock may be moved by a call's network delay, which here is 5 ms. I count it because the correction turns a right answer into a wrong one, though no timestamp is bad.

2. **One wrong clock makes a large trace take 16 s to open.**
   - Input: web's request makes 24,999 client calls of 9 ms, one every 10 ms, which is 99,997 spans in all. gateway's server span starts from 0.1 to 0.5 into each call, at random, and ends at 8.5. Its own client call, 1–8, is answered at 2–7 by each of 4,900 api hosts in turn. Then add 1000 to all of web's times.
   - Right: about a second, by rule 11. NOTES.md excuses only traces of over 5,000 hosts. README.md does warn that contradictions cost more, but gives 2 s for 5,000 hosts. With web's clock a second behind instead, it opens in 0.8 s.
   - Seen: 16 s with nothing on the screen, and 3 s with 1,000 api hosts. Other traces on about 4,900 hosts took up to 25 s, while two more were opening.

3. **`b` doesn't start again after a move away from its piece and back.**
   - Input: in the demo, `b`, `b`, `n`, `p` and `b`.
   - Right: the biggest piece, of 2.00 s. NOTES.md says that `b` starts again after a move away from its piece, and it does without the `p`.
   - Seen: the third biggest, of 475 ms. It's harmless, and the owner may prefer to change the note.

4. **A sound file is refused if its first line has only a byte-order mark.**
   - Input: a byte-order mark, a newline, and then three sound batches, each on a line.
   - Right: it opens, as it does with either the mark or the blank line alone.
   - Seen: `must be JSON, but has a syntax error at line 3, column 1`.

### For the owner to decide

These follow the written rules, or no rule covers them, but they could mislead a user.

1. **One call still stops a clock from being corrected, if the callers are a fleet.** Take case 3 of the ticket in 9172add, where db is 50 ms behind and one of its 201 answers closes 3 ms late, and put the service api between web and db. With api on one host, db is corrected and has 89.9%. With each call on its own pod, it's `200 flagged · 0 clocks corrected`, and db has 1.0%. This is README.md's limit on groups, but it's the very fault that the ticket was about.
2. **A short wrapper hides all the work below it.** A request 0–9000 has a handler span 5–6, as when a tracer closes that before its asynchronous work is done. The handler's client call 5.5–8990 is answered by db at 10–8980. web gets 100%, with `0 flagged`.
3. **An unfinished span takes the children from its finished self.** If a span is written once with no end and later in full, they aren't exact copies, and the first gets the children. Whether it's the request or its call, db's 78% becomes nothing. Both spans are flagged. A client and a server that share an id, as in Zipkin, suffer too: a query below them has 50% or nothing, by which comes first in the file.
4. **Some fields are read as if they were absent, without a word.** Should they be understood, or refused? Each of these gave web 100% with `0 flagged`, where db should have 78%:
   - In Jaeger's format, parents given by `parentSpanID`, with empty `references`.
   - A server whose clock is 3 s ahead, with the kind `"2"` in OpenTelemetry's format or `SERVER` in Jaeger's.
5. **No note says which of Jaeger's references is the parent.** Of two `CHILD_OF`, the first is taken even if it's missing and the second is there, so the span is flagged and falls off the path. A reference to an id of zeros is flagged as a missing parent, though in OpenTelemetry's format that's a root.
6. **A trace can't be piped in.** `cat trace.json | tmp/main /dev/stdin` ends with `can't use the terminal: the path or the operation is invalid`, which doesn't say what to do. `tmp/main <(cat trace.json)` works.
7. **Each key takes about 50 ms on a path of 200,000 pieces,** on a screen of 160×45, so 100 presses of `j` took 4.9 s. A held key would run on after it's let go.
