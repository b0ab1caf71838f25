# Reviews

## 2027-01-07, of commit 8a63b0a
One small bug, which refuses a good file. No wrong decision, lost row or misplaced kept cell was seen,
except in the gaps that are listed for the owner below.

In the examples, code 13.1 has 30 days from delivery, and every transaction was made on 2026-02-01. t1
and t2 were delivered on 2026-03-15, and t3 has no delivery record.

### What was tried
All of it was on the built program, with a local server.
- Both sides of each deadline and of tomorrow, windows of 0 and of the largest number, 20 spellings of a
  date, and ids with `/`, `?`, `%`, dots or 9,000 characters.
- 25,000 small batches with `--keep`, and with quotes, spaces, line endings and byte-order marks put in at
  random. Each was refused, or listed every row with its own cell.
- Up to 1,200 second passes, with odd ids, headings and kept cells, each compared with a fresh run. Also a
  report cut at every byte, a report repeated, and a report used as the batch.
- A million rows with kept columns (3.4 s, 268 MB) and resumed (4.8 s, 602 MB), 300 kept columns, and a
  note of a million lines. Memory was in line with README.md.
- A server that hangs, trickles, drops connections, redirects, sends bad JSON, refuses the token, or sends
  Retry-After while another request waits. Also https, with a trusted and an untrusted certificate, and a
  full disk. The rate held in single runs, and in three that followed each other.

### Bugs
**1. A blank row with spaces after its commas refuses the whole file.** With `--rate 20`, the batch is:

    transaction_id,reason_code,filing_date
    t1,13.1,2026-04-14
    , ,

The right answer is t1 accepted, and exit code 0, as it is when the last line is `,,`. NOTES.md says that
spaces around a cell are ignored, and that a row of empty cells is skipped. The program printed no report,
and exited with 2: `the batch is invalid: transaction_id: can't be blank, on line 3`. A `--deliveries` file
with the line `, ` is refused in the same way.

### For the owner to decide
README.md or NOTES.md allows each of these, and each was seen. The first four exit with 0 and no warning.

1. **Can stray quotes still change a decision?** One comma in a note gets them past the rule. Here t2 isn't
   listed, and t1, which was in time, is rejected on t2's filing date:

       transaction_id,note,reason_code,filing_date
       t1,"box empty, torn,13.1,2026-04-14
       t2,screen is 15",13.1,2026-04-15

   README.md warns of the missing row, but not of the wrong date. With the columns ending in `note,case`
   and `--keep case`, t1 is accepted under t2's case number. In the deliveries, `t3,"left, porch,2026-03-15`
   and then `t31,box 15",2026-02-02` gave t3 the other date, and its timely filing was rejected.
2. **Should a placeholder delivery date from the acquirer be held?** With 0001-01-01, a filing on 2026-03-20
   is rejected as 739,694 days old, though the real delivery may have been that week. With 9999-12-31, a
   filing on 2026-12-01 is accepted, as any would be. A supplied date in the future is refused.
3. **Should a last line with no ending be trusted in the batch and the deliveries?** In a file that's cut
   short, `2026-02-02,t31` became `2026-02-02,t3`, and t3's filing on 2026-04-14 was rejected on t31's date.
   A kept amount that's cut to `12` is copied as that. `--resume` ignores such a line.
4. **Should a server that only answers 404 give exit code 0?** That's what a wrong path in ACQUIRER_URL gets.
   Every row is held with `no rule for this reason code`, and a script sees success.
5. **Should a row that needs no request restart the count of timeouts?** With the record lookups hanging and
   every fifth row's code unknown, the run doesn't give up. Eight rows took 212 s, so 1,000 would take
   about seven hours.
6. **Should runs know of each other?** Two at once with `--rate 10` sent 20 requests in a second. A run that
   was restarted 2 s into a Retry-After of 60 s sent a request at once.
7. **Is an edited report to be trusted?** A held row that's changed to `accepted,,,` is carried over by
   `--resume`, with no delivery record and no mark.

Also, tmp/main stops with exit code 101 if it's copied without the stet-tls file beside it. The build and
the message both say so, but README.md doesn't.
