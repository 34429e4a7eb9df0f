{"resourceSpans": [
  {"resource": {"attributes": [
     {"key": "service.name", "value": {"stringValue": "web"}},
     {"key": "host.name", "value": {"stringValue": "web-1"}}]},
   "scopeSpans": [{"spans": [
     {"traceId": "5b8efff798038103d269b633813fc60c", "spanId": "0000000000000001", "name": "POST /login", "kind": 2, "startTimeUnixNano": "1799215200000000000", "endTimeUnixNano": "1799215200900000000"},
     {"traceId": "5b8efff798038103d269b633813fc60c", "spanId": "0000000000000002", "parentSpanId": "0000000000000001", "name": "call auth", "kind": 3, "startTimeUnixNano": "1799215200020000000", "endTimeUnixNano": "1799215200620000000"},
     {"traceId": "5b8efff798038103d269b633813fc60c", "spanId": "0000000000000006", "parentSpanId": "0000000000000001", "name": "load banner", "kind": 1, "startTimeUnixNano": "1799215200030000000", "endTimeUnixNano": "1799215200200000000"},
     {"traceId": "5b8efff798038103d269b633813fc60c", "spanId": "0000000000000007", "parentSpanId": "0000000000000001", "name": "render", "kind": 1, "startTimeUnixNano": "1799215200640000000", "endTimeUnixNano": "1799215200880000000"}]}]},
  {"resource": {"attributes": [
     {"key": "service.name", "value": {"stringValue": "auth"}},
     {"key": "host.name", "value": {"stringValue": "auth-1"}}]},
   "scopeSpans": [{"spans": [
     {"traceId": "5b8efff798038103d269b633813fc60c", "spanId": "0000000000000003", "parentSpanId": "0000000000000002", "name": "verify password", "kind": 2, "startTimeUnixNano": "1799215199775000000", "endTimeUnixNano": "1799215200365000000"},
     {"traceId": "5b8efff798038103d269b633813fc60c", "spanId": "0000000000000004", "parentSpanId": "0000000000000003", "name": "call users", "kind": 3, "startTimeUnixNano": "1799215199800000000", "endTimeUnixNano": "1799215200250000000"}]}]},
  {"resource": {"attributes": [
     {"key": "service.name", "value": {"stringValue": "users"}},
     {"key": "host.name", "value": {"stringValue": "db-1"}}]},
   "scopeSpans": [{"spans": [
     {"traceId": "5b8efff798038103d269b633813fc60c", "spanId": "0000000000000005", "parentSpanId": "0000000000000004", "name": "SELECT user", "kind": 2, "startTimeUnixNano": "1799215200055000000", "endTimeUnixNano": "1799215200495000000"}]}]},
  {"resource": {"attributes": [
     {"key": "service.name", "value": {"stringValue": "audit"}},
     {"key": "host.name", "value": {"stringValue": "audit-1"}}]},
   "scopeSpans": [{"spans": [
     {"traceId": "5b8efff798038103d269b633813fc60c", "spanId": "0000000000000008", "parentSpanId": "0000000000000063", "name": "record login", "kind": 1, "startTimeUnixNano": "1799215200700000000", "endTimeUnixNano": "1799215200760000000"}]}]}
]}
