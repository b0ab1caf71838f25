# Reviews
Nothing below is still open. The bugs are fixed, and the owner has settled the questions as README.md and
NOTES.md now say.

## 2027-01-07, of commit 8a63b0a
One small bug, which refuses a good file. No wrong decision, lost row or misplaced kept cell was seen,
except in the gaps that are listed for the owner below.

In the examples, code 13.1 has 30 days from delivery, and every transaction was made on 2026-02-01. t1
and t2 were delivered on 2026-03-15, and t3 has no delivery record.

### What was tried
All of it was on the built program, with a local server.
- Both sides of each deadline and of tomorrow, windows of 0 and of the largest number, 20 spellings of a
  date, and ids with `/`, `?`, `%`, dots or 9,000 characters.
- 25,000 small batches with `--keep`, and with quotes, spaces, line endings and byte-order marks put in at
  random. Each was refused, or listed every row with its own cell.
- Up to 1,200 second passes, with odd ids, headings and kept cells, each compared with a fresh run. Also a
  report cut at every byte, a report repeated, and a report used as the batch.
- A million rows with kept columns (3.4 s, 268 MB) and resumed (4.8 s, 602 MB), 300 kept columns, and a
  note of a million lines. Memory was in line with README.md.
- A server that hangs, trickles, drops connections, redirects, sends bad JSON, refuses the token, or sends
  Retry-After while another request waits. Also https, with a trusted and an untrusted certificate, and a
  full disk. The rate held in single runs, and in three that followed each other.

### Bugs
**1. A blank row with spaces after its commas refuses the whole file.** With `--rate 20`, the batch is:

    transaction_id,reason_code,filing_date
    t1,13.1,2026-04-14
    , ,

The right answer is t1 accepted, and exit code 0, as it is when the last line is `,,`. NOTES.md says that
spaces around a cell are ignored, and that a row of empty cells is skipped. The program printed no report,
and exited with 2: `the batch is invalid: transaction_id: can't be blank, on line 3`. A `--deliveries` file
with the line `, ` is refused in the same way.

### For the owner to decide
README.md or NOTES.md allows each of these, and each was seen. The first four exit with 0 and no warning.

1. **Can stray quotes still change a decision?** One comma in a note gets them past the rule. Here t2 isn't
   listed, and t1, which was in time, is rejected on t2's filing date:

       transaction_id,note,reason_code,filing_date
       t1,"box empty, torn,13.1,2026-04-14
       t2,screen is 15",13.1,2026-04-15

   README.md warns of the missing row, but not of the wrong date. With the columns ending in `note,case`
   and `--keep case`, t1 is accepted under t2's case number. In the deliveries, `t3,"left, porch,2026-03-15`
   and then `t31,box 15",2026-02-02` gave t3 the other date, and its timely filing was rejected.
2. **Should a placeholder delivery date from the acquirer be held?** With 0001-01-01, a filing on 2026-03-20
   is rejected as 739,694 days old, though the real delivery may have been that week. With 9999-12-31, a
   filing on 2026-12-01 is accepted, as any would be. A supplied date in the future is refused.
3. **Should a last line with no ending be trusted in the batch and the deliveries?** In a file that's cut
   short, `2026-02-02,t31` became `2026-02-02,t3`, and t3's filing on 2026-04-14 was rejected on t31's date.
   A kept amount that's cut to `12` is copied as that. `--resume` ignores such a line.
4. **Should a server that only answers 404 give exit code 0?** That's what a wrong path in ACQUIRER_URL gets.
   Every row is held with `no rule for this reason code`, and a script sees success.
5. **Should a row that needs no request restart the count of timeouts?** With the record lookups hanging and
   every fifth row's code unknown, the run doesn't give up. Eight rows took 212 s, so 1,000 would take
   about seven hours.
6. **Should runs know of each other?** Two at once with `--rate 10` sent 20 requests in a second. A run that
   was restarted 2 s into a Retry-After of 60 s sent a request at once.
7. **Is an edited report to be trusted?** A held row that's changed to `accepted,,,` is carried over by
   `--resume`, with no delivery record and no mark.

Also, tmp/main stops with exit code 101 if it's copied without the stet-tls file beside it. The build and
the message both say so, but README.md doesn't.

## 2027-01-07, a second review, of commit a36589a
No new bug was found. The code hasn't changed since the review above, so its bug and its questions still
stand. There are three more questions for the owner. The examples use the same rules and records.

### What was tried
All of it was on the built program, with a local server.
- The cache: 400 random batches of 60 rows, each screened and then resumed, with limits from 0 to 16M, and
  checked against a separate model. They had supplied dates, leap days, failed lookups, ids that look
  alike or match a code, and a server that ignores case and leading zeros. No decision was wrong.
- Over 60 odd answers: null, repeated or misspelled values, other fields of up to 40 MB, gzip, chunks, a
  body that's cut short, and unusual statuses. Each was read rightly, or its row was held.
- Spellings of `--rate`, `--per`, `--cache-size`, the URL and the token, rates down to one in 70 s, options
  given twice, and other time zones.
- Retry-After as a date, as a fraction and on a last try. A server that closes idle connections, drops
  reused ones, or fails 30% of its requests. A run that's suspended for 13 s. The rate held.
- Files through links and pipes, one run piped into another's `--resume`, a batch that's replaced during a
  run or appended to itself, closed or non-blocking output, signals, UTF-16 and CR line endings.
- 16,000 columns, 300,000 notes that span lines, a million empty rows, and 500,000 copies of one
  chargeback. Each took under 4 s, and memory was close to README.md's figures.

### For the owner to decide
Each was seen. An owner could fairly have wanted any of them.

1. **Should `--deliveries` or `--resume` be refused if it's given twice?** Only the last file is read, with
   exit code 0 and no warning, though `--keep` does add up. Say that a.csv has `t3,2026-03-15`, and the
   batch has `t3,13.1,2026-04-14`. With `--deliveries a.csv --deliveries b.csv`:
   - If b.csv doesn't mention t3, it's held with `no delivery record`.
   - If b.csv has `t3,2026-02-02`, it's rejected, and with the files swapped it's accepted. README.md has
     those two rows refused if they're in one file.
2. **Should a few bad transactions be able to stop every second pass?** The server hangs on h1 to h5, and
   answers for all others. The batch has a good row after each of those, and then t1 and t3. The first
   run reaches the end, but t1 gets a 503 and t3 has no delivery record. With `--resume` the good rows
   are carried over, so the five timeouts are now in a row. t1, which the server would now answer, and
   t3, whose date is now supplied, are held as `not looked up, because the acquirer stopped answering`.
   Resuming again, as README.md advises for exit code 1, took another 152 s and ended the same way.
3. **Should stray quotes be refused when only one line looks like a chargeback?** README.md names commas
   and quoted dates as the limit, but a row is also lost without either, with exit code 0. Here t2 isn't
   listed, though without the quotes its date would refuse the batch:

       transaction_id,reason_code,filing_date,note
       t1,13.1,2026-04-14,"box
       t2,13.1,04/15/2026,screen 15"

   A header that ends in `"note` hides the first chargeback in the same way, if that one ends in `15"`.

Also, a 401 for one of a transaction's records is missed if the other record's lookup has already failed.
With a 403 for each authorization and a slower 401 for each delivery, the run went on, held every row and
exited with 1. README.md says that a refused token stops the run.
