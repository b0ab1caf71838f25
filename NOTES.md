# Notes

## Open questions about the spec
None.

## Rules that must always hold
1. A chargeback filed on the last day of its window is accepted, and one filed a day later is
   rejected, with the right day count and deadline. The exceptions are held: a filing in the future,
   one before the transaction, and one that's late only because the delivery is dated before the
   transaction.
2. A non-receipt window is counted from delivery, and any other from the transaction date.
3. A chargeback with no delivery record is held, under every reason code. Nothing is accepted or
   rejected on facts that are missing or couldn't be fetched.
4. A chargeback is never judged on another transaction's records, or by another code's rule.
5. Every chargeback in the batch is listed once, in the batch's order, however large the batch.
   README.md gives the limit on finding those that stray quotes hide.
6. The acquirer's server never gets requests faster than its stated rate.
7. What's kept for reuse stays within the memory limit.
8. A chargeback that's dated later than tomorrow is never accepted or rejected.
9. Giving up on the server never accepts or rejects anything.

## Other rules
- The acquirer's API is the one in README.md. Its dates are calendar dates, so the acquirer chooses
  the time zone.
- The analyst passes the acquirer's rate. Runs at the same time don't share a count, so they have to
  split it. Nor does a run know of a Retry-After that an earlier one was given.
- A non-receipt code is one whose rule says that its window runs from delivery.
- A chargeback filed before its transaction date is held, since one of the dates must be wrong.
- If the delivery is dated before the transaction, a non-receipt filing that's late from both dates
  is rejected, with the deadline from delivery, even if that date is a placeholder such as 0001-01-01.
- A non-receipt chargeback filed before the goods arrived isn't late, so it's accepted.
- A chargeback whose reason code has no rule is held, and its records aren't fetched.
- One invalid row refuses the whole batch before any request, and the message gives its line. Columns
  may be in any order, other columns are ignored, and so are spaces around a cell. Only the three
  that are needed must have names of their own.
- The rule on stray quotes in README.md covers the header too. If it applies to a later row that's
  invalid anyway, the message is about the stray quote, unless that quote is never closed.
- Ids and codes are compared exactly, with their case and leading zeros.
- A request gets up to three tries of 10 s each, so a server that hangs costs about 30 s a chargeback,
  or about a minute at `--rate 1`. A try that has begun is seen through, even if its row is already
  sure to be held.
- A row counts toward giving up if the reason that it's held for is a timeout: while connecting, or
  waiting for the response or the rest of its body. A 408 or a 504 is an answer, so it starts the count
  again, as does a row that needs no request. After giving up, the cache isn't used either.
- A server that answers 403 has each row tried and held in turn.
- A Retry-After is obeyed for up to a day, and then the request is tried again if it has a try left.
  With a 429 or a 503 it pauses every request, and with another status only that request's retry.
- Requests are evenly spaced, about a tenth slower than the rate, and a run waits one gap before its
  first. Chargebacks are screened one at a time, so a slow server may not reach the rate.
- A request counts toward the rate until a whole period after it ends, since it may have been slow to
  arrive. If a run's last requests end close together, it waits out their gaps before it exits.
- The cache lasts for one run. It keeps "no such rule or record" too, but never a failed lookup.
- ACQUIRER_TOKEN is sent only over https, or to this machine.
- In the report, a cell that a spreadsheet would run as a formula gets a `'` in front, and a control
  character becomes U+FFFD.
