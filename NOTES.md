# Notes

## Open questions about the spec
- **Which file format?** The spec names none. The program reads what tracing tools already export: OpenTelemetry's JSON and Jaeger's.
- **Should a clock that runs ahead be corrected?** The spec only speaks of children that start before their parents, which reveals a clock that's behind. A clock that's ahead spoils the critical path just as much, so a server span that ends after the successful client call that it answers counts as a contradiction too. Any other child may outlive its parent.
- **Which contradictions stay, when no shift fixes them all?** The program never breaks a call that was in order as recorded, even to fix many others. It then goes by what most calls between two hosts agree on, and in a tie by the smaller error.
- **Was a child that outlives its parent waited for?** Only if the parent is a client call or failed, as after a timeout. Otherwise the parent evidently finished without it.

## Rules that must always hold
1. The pieces of the critical path add up to the request's duration exactly, with no gap or overlap, and so do the services' shares.
2. No span is blamed for time when it wasn't running.
3. A clock correction moves all of a host's spans equally, and changes no durations.
4. A correction never makes things worse: a call that was in order stays in order, and a trace with no contradictions isn't moved.
5. Every contradiction that's left is flagged.
6. Every span has exactly one row, even if its parent is missing.
