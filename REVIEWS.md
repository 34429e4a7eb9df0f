# Reviews

## 2027-01-06, at 6de2fd8

I ran the built program on a pseudo-terminal. Times below are in ms, and each service is on its own host unless it says otherwise.

**What I tried**
- 200 random traces on one host, with 50 random keys each (`x`, `c`, Space, `f`, `F`, `r` and the moves). The rows, the selection, the flags' count and the shares always matched a separate model.
- Files that were cut short, doubled, empty, linked or piped, with a byte-order mark or bad UTF-8, and in mixed versions of a format.
- Names with escape codes, tabs, wide characters or 500 KB of text, and screens from 1×1 to 400×150.
- 100,000 spans: deep, wide, in one loop, with one id, as separate traces and on up to 4,900 hosts. `x` took under 0.1 s.

Nothing panicked, and I found no fault in what `x` hides or selects.

### Bugs, worst first

1. **A batch in OpenTelemetry's older spelling is dropped without a word.**
   - Input: a file of two lines. The first has web's server span 0–1000 and its client call 100–900. The second has db's answer 110–890, under `instrumentationLibrarySpans`, the earlier name of `scopeSpans`.
   - Right: 3 spans with db at 78%, as with `scopeSpans`, or else a refusal that names line 2. NOTES.md lets only metrics and logs be passed over, and has a file refused if a span can't be read.
   - Seen: `2 spans · 0 flagged`, and web has 100%. A batch under `scope_spans` is dropped too. If every batch is in the older spelling, the message is `it has no spans`.

2. **A host that's named by a number isn't told apart, so its clock isn't corrected.**
   - Input: web's request 0–1000 has client calls 100–700 and 800–900. Instance 1 of api, whose clock is a second behind, answers the first from −890 to −310. Instance 2 answers the second at 810–890. They're named only by `service.instance.id`, as `{"intValue":"1"}` and `{"intValue":"2"}`. Or, in Jaeger's format, they're named only by `ip` tags with the numbers 167772161 and 167772162.
   - Right: two hosts, since NOTES.md uses the service only where those attributes are missing. When they're written as text, one clock is corrected, nothing is flagged and api has 66%.
   - Seen, in both formats: `1 flagged · 0 clocks corrected`, api has 8% and web 92%.

3. **A tab in a name makes the list of operations lose the name's end.**
   - Input: web `GET /` 0–1000, with the children db `SELECT price\n\tFROM books` 10–400 and db `SELECT price\n\tFROM games` 400–900 (`\n` and `\t` as in JSON). Press `t` on 120 columns.
   - Right: both names whole, as they are in the waterfall. The list's ticket says that it widens to fit long names, as far as the screen allows.
   - Seen: the list is 67 columns wide, and both rows read `db SELECT price?        FROM`, with no `…`.

4. **A damaged first line isn't refused by its number, and a sound line may be blamed.**
   - Input: the line `{"resourceSpans":[`, and then two sound batches, each on a line.
   - Right: a refusal that names line 1, as NOTES.md says. As the second line, it gives `line 2: must be JSON, but ends too soon`.
   - Seen: `must be JSON, but has a syntax error at line 3, column 1`.

### For the owner to decide

These follow the written rules, or no rule covers them, but they could mislead a user.

1. **One unset start moves correct clocks by 57 years.** Take a chain of web server 0–1000, web client 100–900, api server 110–890, api client 120–880 and db server 130–870, but with the api server's `startTimeUnixNano` as `"0"`. As recorded, db rightly has 74%. The viewer opens with api and db moved by `+20824 d`, api at 80% and db at nothing, with one flag. Should a start of 0 count as damage, as an end of 0 does?
2. **A child that starts after its parent has ended isn't flagged.** web's call 100–2100 times out, and the bank, whose clock is 3 s ahead, records its answer at 3110–5090. web gets 100%, with `0 flagged`.
3. **A failed request blames its background work.** On one host, a failed request 0–1000 has a query 20–990 and an upload 10–5000. The upload gets 99% and the query nothing, with no flag.
4. **A focus turns `x` off, and Esc doesn't bring it back.** In the demo, `x`, `t`, Enter and Esc leave it off, though the ticket says that it stays on as the other keys are used. This is the open question in NOTES.md, and it comes up with the list's very first row.
5. **`long only` can be cut from the top line,** and then nothing says that rows are hidden. In the demo it reads `lo…` on 60 columns, and `long on…` on 80 after `x`, `c` and `r`.
6. **`x` hides a short span whose parent is missing,** as its ticket implies, while SPEC.md says that such spans remain visible. It's still counted as flagged.
7. **Any span that names no parent outranks one whose parent is missing.** Beside a 9 s request with a missing parent, a stray 1 ms span becomes the request.

I also tried the limits that earlier tickets accepted, and drift. Each is as README.md or NOTES.md says. Two give a very wrong share with no flag, in a request of 0–1000:
- An upload 5–1020 beside a query 10–950, on the same host, gets 99.5%.
- An unawaited server span 900–1800, with no client span, has its correct clock moved. It gets 90%, and a query 10–890 gets nothing.
