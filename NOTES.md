# Notes

## Open questions about the spec
None.

## Rules that must always hold
1. A chargeback filed on the last day of its window is accepted, and one filed a day later is
   rejected, with the right day count and deadline. The exceptions are held: a filing in the future,
   one before the transaction, one that's late from a delivery that's dated before the transaction,
   one whose window runs from a delivery that's later than tomorrow, and any whose supplied delivery
   is dated before the transaction.
2. A non-receipt window is counted from delivery, and any other from the transaction date.
3. A chargeback with no delivery record, the acquirer's or a supplied one, is held, under every reason
   code. Nothing is accepted or rejected on facts that are missing or couldn't be fetched.
4. A chargeback is never judged on another transaction's records, or by another code's rule.
5. Every chargeback in the batch is listed once, in the batch's order, however large the batch.
   README.md gives the limits on finding those that stray quotes hide, or that were cut off.
6. The acquirer's server never gets requests faster than its stated rate, however it fails. Every
   request that reaches it counts: a first try or a later one, on a new connection or a kept one, and
   answered or not. README.md gives the limit, for one that outlives its timeout or its run.
7. What's kept for reuse stays within the memory limit.
8. A chargeback that's dated later than tomorrow is never accepted or rejected.
9. Giving up on the server never accepts or rejects anything. After that, decisions are only carried
   over.
10. A decision that used a supplied record says so, and is never carried over.
11. A supplied date never overrides the acquirer's record, stands in for a failed lookup, or is used
    for another transaction.
12. If the acquirer's answers haven't changed and no lookup fails, resuming from the program's own
    report prints just what a fresh run would, whichever columns either run keeps. A decision from any
    other valid report is trusted, as is one from an earlier version.
13. Each row shows the kept cells of its own chargeback in the batch, even if another has the same id,
    code and filing date. The limit on finding stray quotes applies, as in rule 5.
14. Keeping a column never changes a decision, or what's asked of the acquirer.
15. No chargeback is newly rejected on a delivery date that's before its transaction, or newly decided
    on one that's later than tomorrow. A decision that's carried over isn't new.
16. A 401 from the acquirer always ends the run with exit code 3.

## Other rules
- The acquirer's API is the one in README.md. Its dates are calendar dates, so the acquirer chooses
  the time zone.
- The analyst passes the acquirer's rate. Runs at the same time don't share a count, so they have to
  split it. Nor does a run know of a Retry-After that an earlier one was given.
- A non-receipt code is one whose rule says that its window runs from delivery.
- A chargeback filed before its transaction date is held, since one of the dates must be wrong.
- A non-receipt chargeback filed before the goods arrived isn't late, so it's accepted, unless the
  delivery is later than tomorrow.
- A chargeback whose reason code has no rule is held, and its records aren't fetched.
- One invalid row refuses the whole batch before any request, and the message gives its line. Columns
  may be in any order, other columns are ignored, and so are spaces around a cell. Only the three
  that are needed must have names of their own.
- An empty line is skipped. A line of spaces alone is a row with one cell, so it's refused. A blank row
  above the header is taken for the header.
- The rule on stray quotes in README.md covers the header too. If it applies to a later row that's
  invalid anyway, the message is about the stray quote, unless that quote is never closed.
- The deliveries are read as the batch is: a date may have a time of midnight, and the two columns that
  are needed must have names of their own. `at sale` is in lower case, and differs from every date, even
  the transaction's.
- Two stray quotes make the deliveries invalid by the batch's rule, since they can join one row's id to
  another row's date. A file that gets past that rule's limit isn't refused.
- A supplied date changes nothing for a chargeback whose code has no rule, or that has no authorization
  record. It's held for that reason.
- Spaces in an earlier report's cells count, and its dates have to be written as 2026-03-15. Other
  quoting, blank lines and a byte-order mark are fine. A header with no line ending counts as missing.
- An accepted or rejected row isn't in the program's form if its id or code is blank, or has a control
  character or an unmarked formula. Nor is a rejection whose deadline is before its start date.
- An id or a code with the report's `'` inside it isn't carried over, since `a;'-b` may stand for `a;-b`.
  A `'` that isn't such a mark, as in `O'Brien`, doesn't stop a row from being carried over.
- An earlier report's header may go on with any names that `--keep` allows. Each row needs a cell for
  each of them, but what's in those cells is ignored.
- A second `--deliveries` or `--resume` is refused before any file is read, even if it names the same
  file. If `--rate`, `--per` or `--cache-size` is repeated, its last value is used.
- ACQUIRER_URL has to be set even if every row is carried over.
- A `--keep` name that's blank, repeated or a usual heading is refused before the batch is read. One
  that doesn't name exactly one column is only reported if the batch is valid. Spaces in a name count.
- Spaces and tabs around a kept cell or its heading are dropped, even inside its quotes, as they are
  around an id. A line break there isn't.
- Ids and codes are compared exactly, with their case and leading zeros.
- A request gets up to three tries of 10 s each, so a server that hangs costs about 30 s a chargeback,
  or about a minute at `--rate 1`. A try that has begun is seen through, even if its row is already
  sure to be held.
- If one of a transaction's records can't be fetched, the other isn't tried again. It still gets its
  first try, which may show a 401, unless there's been one already. If that try had to wait until after
  the failure, and its connection is dropped without an answer, it may be sent once more, in its turn.
  The row's reason is the first failure.
- A 401 counts whatever becomes of its body. A response whose headers are malformed or never end has no
  status, so it's a failed lookup.
- A row counts toward giving up if the reason that it's held for is a timeout: while connecting, or
  waiting for the response or the rest of its body. A 408 or a 504 is an answer, so it starts the count
  again, as does a row that needs no request, unless it's carried over. After giving up, the cache
  isn't used either.
- A row timed out in an earlier report if its reason there is the program's own for any of those
  timeouts. It needn't time out in the same way again. `not looked up` isn't a timeout. The id and code
  are compared as the report prints them, so ids that it prints alike share their timeouts.
- A server that answers 403 has each row tried and held in turn.
- A Retry-After is obeyed for up to a day, and then the request is tried again if it has a try left.
  With a 429 or a 503 it pauses every request, and with another status only that request's retry.
- Requests are evenly spaced, about a tenth slower than the rate, and a run waits one gap before its
  first. Chargebacks are screened one at a time, so a slow server may not reach the rate.
- A request counts toward the rate until a whole period after it ends, since it may have been slow to
  arrive. If a run's last requests end close together, it waits out their gaps before it exits.
- The cache lasts for one run. It keeps "no such rule or record" too, but never a failed lookup.
- ACQUIRER_TOKEN is sent only over https, or to this machine.
- In the report, a cell that a spreadsheet would run as a formula gets a `'` in front, and a control
  character becomes U+FFFD.
