# Notes

## Open questions about the spec
1. **Does "no delivery record is held" cover every reason code, or only non-receipt?** The sentence
   has no condition, so it's applied to every code. The cost is that a sale with nothing to deliver,
   such as a meal, is always held, even when its window runs from the transaction date.
2. **What if the delivery is dated before the transaction?** Counting from delivery could then close
   the window before the cardholder was even charged. A filing that's late from such a delivery, but
   in time from the transaction date, is held. One that's late from both is rejected.
3. **What is the acquirer's API?** The spec doesn't give one. README.md has the three requests that
   were assumed. Their dates are calendar dates, so the acquirer chooses the time zone.
4. **Where is the acquirer's rate stated?** It's taken to be in the acquirer's terms, and the analyst
   has to pass it. Runs at the same time don't share a count, so they have to split the rate.

## Rules that must always hold
1. A chargeback filed on the last day of its window is accepted, and one filed a day later is
   rejected, with the right day count and deadline.
2. A non-receipt window is counted from delivery, and any other from the transaction date.
3. A chargeback with no delivery record is held. Nothing is accepted or rejected on facts that are
   missing or couldn't be fetched.
4. A chargeback is never judged on another transaction's records, or by another code's rule.
5. Every chargeback in the batch is listed once, in the batch's order.
6. The acquirer's server never gets requests faster than its stated rate.
7. What's kept for reuse stays within the memory limit.

## Other rules
- A non-receipt code is one whose rule says that its window runs from delivery.
- A chargeback filed before its transaction date is held, since one of the dates must be wrong.
- A non-receipt chargeback filed before the goods arrived isn't late, so it's accepted.
- A chargeback whose reason code has no rule is held, and its records aren't fetched.
- One invalid row refuses the whole batch before any request, and the message gives its line. Columns
  may be in any order, other columns are ignored, and so are spaces around a cell.
- Ids and codes are compared exactly, with their case and leading zeros.
- A request gets up to three tries of 10 s each, so a server that hangs costs about 30 s a chargeback.
  Its Retry-After is obeyed for up to a day.
- Requests are evenly spaced, about a tenth slower than the rate, and a run waits one gap before its
  first. Chargebacks are screened one at a time, so a slow server may not reach the rate.
- A request counts toward the rate until a whole period after it ends, since it may have been slow to
  arrive. If a run's last requests end close together, it waits out their gaps before it exits.
- The cache lasts for one run. It keeps "no such rule or record" too, but never a failed lookup.
- ACQUIRER_TOKEN is sent only over https, or to this machine.
- In the report, a cell that a spreadsheet would run as a formula gets a `'` in front, and a control
  character becomes U+FFFD.
