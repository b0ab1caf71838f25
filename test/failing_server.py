#!/usr/bin/env python3
# Runs the built program against a real HTTP server that keeps its connections open and fails
# lookups, and checks by the real clock that it never gets more than its rate.
import json

from harness import BATCH_HEADER, DROPPED, REPORT_HEADER, requests, run_program, serve

RULE = {"code": "13.1", "window_days": 30, "runs_from": "delivery"}
DATES = {"transaction_date": "2026-02-01", "delivery_date": "2026-03-15"}
FORBIDDEN = (403, "")

# For each transaction that fails, the replies for whichever record is asked for first, and for the
# other.
faults = {}
first_records = {}


def reply_to(path):
    if path == "/reason-codes/13.1":
        return 200, json.dumps(RULE)
    transaction, record = path.split("/")[2:]
    if transaction not in faults:
        return 200, json.dumps({"transaction_id": transaction, **DATES})
    first, other = faults[transaction]
    return first if first_records.setdefault(transaction, record) == record else other


def start_case(failing, first, other):
    faults.clear()
    faults.update({transaction: (first, other) for transaction in failing})
    requests.clear()


def screen(ids, rate):
    """Returns the exit code, and each row of the report from its decision on."""
    first_records.clear()
    filings = [f"{transaction},13.1,2026-04-14" for transaction in ids]
    batch = "\n".join([BATCH_HEADER, *filings])
    exit_code, (header, *rows) = run_program(batch, "--rate", str(rate))
    assert header == REPORT_HEADER and len(rows) <= len(filings)
    return exit_code, [row.removeprefix(f"{filing},") for filing, row in zip(filings, rows)]


def held_for_403(ids):
    return [
        f"held,,,can't get the {first_records[transaction]} record: the peer refused it: 403"
        for transaction in ids
    ]


def check_rate(rate):
    times = sorted(at for at, _ in requests)
    for earlier, later in zip(times, times[rate:]):
        assert later - earlier >= 1, f"{rate + 1} requests in {later - earlier:.3f} s"


serve(reply_to)

# One record is forbidden, and the other is still asked for, but every request for it is dropped.
ids = ["t1", "t2", "t3"]
start_case(ids, FORBIDDEN, DROPPED)
assert screen(ids, 1) == (1, held_for_403(ids))
assert len({path for _, path in requests if path.startswith("/transactions/")}) == 6
check_rate(1)

# The same at a higher rate, in two runs that follow each other.
ids = [f"t{number}" for number in range(1, 21)]
start_case(ids, FORBIDDEN, DROPPED)
for _ in range(2):
    assert screen(ids, 10) == (1, held_for_403(ids))
check_rate(10)

# The first failure is an answer that isn't JSON.
start_case(["t1"], (200, "<html>"), DROPPED)
exit_code, (held, accepted) = screen(["t1", "t2"], 1)
assert f"can't get the {first_records['t1']} record: " in held and "JSON" in held, held
assert exit_code == 1 and held.startswith("held,,,") and accepted == "accepted,,,"
check_rate(1)

# A 401 for the other record stops the run.
start_case(["t1"], FORBIDDEN, (401, ""))
assert screen(["t1", "t2"], 1) == (3, [])
assert len(requests) == 3 and not any("t2" in path for _, path in requests)
check_rate(1)
