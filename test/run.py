#!/usr/bin/env python3
# Runs the built program against a real HTTP server, and checks its decisions with Python's own
# calendar. To screen a larger batch, pass the number of chargebacks.
import collections
import csv
import datetime
import json
import random
import sys
import time

from harness import BATCH_HEADER, REPORT_HEADER, requests, run_program, serve

RULES = {"11.3": (120, "transaction"), "13.1": (30, "delivery"), "12.6": (0, "transaction")}


def days(count):
    return datetime.timedelta(days=count)


def dates_of(transaction):
    """Returns the transaction date, and the delivery date or None."""
    number = int(transaction)
    bought = datetime.date(2023, 9, 1) + days(number % 400)
    return bought, None if number % 11 == 0 else bought + days(number % 23)


def answer(path):
    parts = path.split("/")[1:]
    if parts[0] == "reason-codes":
        if parts[1] not in RULES:
            return None
        window, runs_from = RULES[parts[1]]
        return {"code": parts[1], "window_days": window, "runs_from": runs_from}
    if parts[1].startswith("t"):  # The acquirer has no delivery record for any of these.
        record = {"transaction_id": parts[1], "transaction_date": "2026-02-01"}
        return record if parts[2] == "authorization" else None
    bought, delivered = dates_of(parts[1])
    if parts[2] == "authorization":
        return {"transaction_id": parts[1], "transaction_date": str(bought)}
    return delivered and {"transaction_id": parts[1], "delivery_date": str(delivered)}


def reply_to(path):
    found = answer(path)
    return 200 if found else 404, json.dumps(found)


def make_case(rng, transaction_count):
    """Returns a chargeback that's filed within a day of its deadline, with its expected decision."""
    transaction = f"{rng.randrange(transaction_count):023}"
    code = rng.choice(list(RULES))
    window, runs_from = RULES[code]
    bought, delivered = dates_of(transaction)
    start = delivered if delivered and runs_from == "delivery" else bought
    count = window + rng.choice([-1, 0, 1])
    filed = start + days(count)
    if not delivered or filed < bought:
        decision = ["held", "", ""]
    elif count <= window:
        decision = ["accepted", "", ""]
    else:
        decision = ["rejected", str(count), str(start + days(window))]
    return [transaction, code, str(filed)] + decision


def report_on(cases, *options, kept=()):
    """Screens the chargebacks that the cases begin with, and returns the report's rows. A case's
    cells after its seventh go in the batch's columns that `kept` names."""
    batch = ",".join([BATCH_HEADER, *kept]) + "\n"
    batch += "".join(",".join(case[:3] + case[7:]) + "\n" for case in cases)
    requests.clear()
    exit_code, lines = run_program(batch, *options, *(f"--keep={name}" for name in kept))
    assert exit_code == 0
    return list(csv.reader(lines[1:]))


def write_csv(name, header, rows):
    with open(name, "w", newline="") as file:
        csv.writer(file).writerows([header.split(","), *rows])


def screen(count, *options):
    rng = random.Random(count)
    cases = [make_case(rng, count) for _ in range(count)]
    assert [row[:6] for row in report_on(cases, *options)] == cases


serve(reply_to)

# With room in the cache, nothing is fetched twice.
screen(int(sys.argv[1]) if len(sys.argv) > 1 else 3000, "--rate", "100000")
assert max(collections.Counter(path for _, path in requests).values()) == 1

# A large batch is listed whole, and in order.
held = ["99", "2026-03-20", "held", "", "", "no rule for this reason code"]
rows = [[f"t{number}", *held] for number in range(1, 20_001)]
assert report_on(rows, "--rate", "20") == rows
assert len(requests) == 1

# Each row of a large batch has its own kept cell.
rows = [[f"t{number}", *held, f"c{number}"] for number in range(1, 100_001)]
start = time.monotonic()
assert report_on(rows, "--rate", "20", kept=["case"]) == rows
assert time.monotonic() - start < 10
assert len(requests) == 1

# A large second pass asks only about the row that was held.
ids = [f"t{number}" for number in range(1, 100_001)]
rows = [[transaction, "13.1", "2026-03-20", "accepted", "", "", ""] for transaction in ids]
rows[49_999][3:] = ["held", "", "", "no delivery record"]
write_csv("report.csv", REPORT_HEADER, reversed(rows))
write_csv("deliveries.csv", "transaction_id,delivery_date", ([each, "2026-03-15"] for each in ids))
rows[49_999][3:] = ["accepted", "", "", "supplied delivery 2026-03-15"]
start = time.monotonic()
assert report_on(rows, "--rate=20", "--resume=report.csv", "--deliveries=deliveries.csv") == rows
assert time.monotonic() - start < 10
assert len(requests) == 3

# The rate holds by the real clock.
start = time.monotonic()
screen(20, "--rate", "20", "--cache-size", "0")
assert len(requests) == 60
for number, arrival in enumerate(sorted(at for at, _ in requests), 1):
    assert arrival - start > number / 20, (number, arrival - start)
