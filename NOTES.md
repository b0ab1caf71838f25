# Notes

## Open questions about the spec
None.

## Rules that must always hold
1. A chargeback filed on the last day of its window is accepted, and one filed a day later is rejected,
   with the right day count and deadline. A non-receipt window runs from delivery, and any other from the
   transaction. It's held instead if its dates are impossible, which is so if:
   - it's filed later than tomorrow, even if an earlier report decided it
   - it's filed before the transaction
   - its window runs from a delivery that's later than tomorrow
   - it's late from a delivery that's dated before the transaction
   - its supplied delivery is dated before the transaction
2. Nothing is decided on facts that are missing, couldn't be fetched or weren't asked for after giving up
   on the server. So a chargeback with no delivery record, the acquirer's or a supplied one, is held under
   every reason code.
3. A chargeback is never judged on another transaction's records or supplied date, or by another code's
   rule.
4. Every chargeback is listed once, in the batch's order and with its own kept cells, however large the
   batch and however many rows are alike. Keeping a column changes no decision and no request. README.md
   gives the limits on finding rows that stray quotes hide, or that were cut off.
5. The acquirer's server never gets requests faster than its stated rate, however it fails. Every request
   that reaches it counts: a first try or a later one, on a new connection or a kept one, and answered or
   not. README.md gives the limit, for one that outlives its timeout or its run.
6. What's kept for reuse stays within the memory limit.
7. A supplied date never overrides the acquirer's record, or stands in for a failed lookup. A decision that
   used one says so, and is never carried over.
8. If the acquirer's answers haven't changed and no lookup fails, resuming from the program's own report
   prints just what a fresh run would, whichever columns either run keeps. A decision from any other valid
   report is trusted, as is one from an earlier version, so rules 1 to 3 are about new decisions.
9. A 401 from the acquirer always ends the run with exit code 3.

## Other rules

### Decisions
- The acquirer's dates are calendar dates, so it chooses the time zone.
- Ids and codes are compared exactly, with their case and leading zeros.
- `filed in the future` comes before any other reason for holding, and `delivery is dated in the future`
  after them all. Tomorrow is allowed because of time zones. A hold for a date isn't a failed lookup.
- A non-receipt chargeback that's filed before the goods arrived isn't late. One that's in time from a
  delivery before the transaction is accepted. Other codes ignore what the acquirer's delivery date is.
- A chargeback whose code has no rule is held for that reason, and its records aren't fetched. Nor does a
  supplied date help one that has no authorization record.
- A decision's mark for a supplied date follows its usual reason and `; `. A held row has none. One that's
  filed before the transaction is held for that, even if its supplied date is before it too.

### The batch and the deliveries
- One invalid row refuses the whole file before any request, and the message gives its line. Only the
  columns that are needed must have names of their own. A date may have a time of midnight.
- Spaces and tabs around a cell or a heading are dropped, even inside its quotes. A line break there isn't.
- An empty line is skipped. So is a blank row, whose cells hold only spaces and tabs, quoted or not. It
  needs as many cells as the header, so a line of spaces alone is refused. A blank row above the header is
  taken for the header.
- The rule on stray quotes covers the header too, and its message gives the line where the row begins. If
  it applies to a later row that's invalid anyway, the message is about the stray quote, unless that quote
  is never closed.
- The deliveries are invalid if an id is blank or has two different values, or if a value is later than
  tomorrow, or is neither a date nor `at sale`.
- `at sale` is in lower case, and differs from every date, even the transaction's.

### The earlier report
- It's invalid if it lacks this program's header, or a row has the wrong number of cells, an invalid filing
  date or an unknown decision. It's also invalid if an accepted or rejected row isn't in the form that the
  program prints, or a rejection's days or deadline don't fit its dates.
- Its lines end in LF or CRLF, and a last row with neither is ignored, as cut short.
- Spaces in its cells count, and its dates have to be written as 2026-03-15. Other quoting, blank lines and
  a byte-order mark are fine. A header with no line ending counts as missing.
- Its header may go on with any names that `--keep` allows, which needn't be this run's. Each row needs a
  cell for each of them, but those are ignored, since kept cells always come from the batch.
- An accepted or rejected row isn't in the program's form if its id or code is blank, or has a control
  character or an unmarked formula. Nor is a rejection whose deadline is before its start date.
- A decision is carried over wherever it is in the report, unless the chargeback's decisions there differ,
  or its id or code may stand for another. One may if it begins with `'`, has a `'` that marks a formula
  further on, as in `a;'-b`, or contains U+FFFD. The `'` in `O'Brien` is no such mark.
- A row timed out there if its reason is the program's own for any kind of timeout, which `not looked up`
  isn't. It needn't time out in the same way again. Ids that the report prints alike share their timeouts.

### Options and settings
- A second `--deliveries` or `--resume` is refused before any file is read, even if it names the same file.
  If `--rate`, `--per` or `--cache-size` is repeated, its last value is used.
- A `--keep` name that's blank, repeated or one of the report's seven usual headings is refused before the
  batch is read. One that doesn't name exactly one column is only reported if the batch is valid. Case and
  spaces in a name count. One that starts with a dash is joined to the option, as in `--keep=-fee`.
- ACQUIRER_URL has to be set even if every row is carried over.
- ACQUIRER_TOKEN is sent only over https, or to this machine.

### Requests
- Requests are evenly spaced, about a tenth slower than the rate, and a run waits one gap before its first.
  Chargebacks are screened one at a time, so a slow server may not reach the rate.
- A request counts toward the rate until a whole period after it ends, since it may have been slow to
  arrive. If a run's last requests end close together, it waits out their gaps before it exits.
- A request gets up to three tries of 10 s each. A try that has begun is seen through, even if its row is
  already sure to be held.
- If one of a transaction's records can't be fetched, the other isn't tried again. It still gets its first
  try, which may show a 401, unless there's been one already. If that try had to wait until after the
  failure, and its connection is dropped without an answer, it may be sent once more, in its turn. The
  row's reason is the first failure.
- A 401 counts whatever becomes of its body. A response whose headers are malformed or never end has no
  status, so it's a failed lookup.
- A Retry-After is obeyed for up to a day, and then the request is tried again if it has a try left. With a
  429 or a 503 it pauses every request of this run, and with another status only that request's retry.
- A row counts toward giving up if the reason that it's held for is a timeout: while connecting, or waiting
  for the response or the rest of its body. Any status is an answer, even a 408 or a 504, so it starts the
  count again. So does a row that needs no request, unless it's carried over. After giving up, the cache
  isn't used either, but decisions are still carried over, and future filings are held as such.
- The cache lasts for one run. It keeps "no such rule or record" too, but never a failed lookup.

### The report
- Ids, codes, kept cells and their names are written as text. One that a spreadsheet would run as a formula
  gets a `'` in front, and a control character, such as a note's line break, becomes U+FFFD. A cell such as
  `=1+1`, `-12.50` or an e-mail address puts all of its row's cells in quotes.
- The exit code describes this run alone, whatever the earlier report holds.
