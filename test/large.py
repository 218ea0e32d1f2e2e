#!/usr/bin/env python3
"""Runs two copies of the built server on one database, with a large consortium and racing writes.

The sizes can be given as arguments: members, segments and an invoice's lines.
"""
import json
import os
import secrets
import subprocess
import sys
import time
import urllib.error
import urllib.request
from concurrent.futures import ThreadPoolExecutor
from datetime import datetime, timedelta, timezone
from decimal import Decimal

MEMBERS, SEGMENTS, LINES = map(int, sys.argv[1:] or (40, 25, 200))
LARGEST = 100_000_000_000
BUDGET = min(LARGEST, LARGEST * MEMBERS // SEGMENTS * 2 // 3)  # so that one payment clears a member
TOKEN = secrets.token_hex(16)
PORTS = [int(os.environ["PORT"]), int(os.environ["PORT"]) + 1]
DUE = str(datetime.now(timezone.utc).date() + timedelta(days=30))


def send(path, body=None, copy=0, may_get=None):
    request = urllib.request.Request(
        f"http://127.0.0.1:{PORTS[copy]}{path}",
        data=None if body is None else json.dumps(body, default=float).encode(),
        headers={"Authorization": f"Bearer {TOKEN}", "Content-Type": "application/json"},
    )
    try:
        with urllib.request.urlopen(request, timeout=60) as reply:
            return json.loads(reply.read() or "null", parse_float=Decimal)
    except urllib.error.HTTPError as refusal:
        text = refusal.read().decode()
        if may_get and json.loads(text).get("code") == may_get:
            return None
        raise SystemExit(f"{path}: {refusal.code} {text}")


def timed(name, work):
    start = time.monotonic()
    result = work()
    print(f"{name}: {time.monotonic() - start:.2f} s", flush=True)
    return result


def wait_until_up(port):
    for _ in range(600):
        try:
            return urllib.request.urlopen(f"http://127.0.0.1:{port}/healthz").close()
        except OSError:
            time.sleep(0.1)
    raise SystemExit("the server didn't start")


def statement(member):
    return send(f"/members/{member}/statement")


def pay_at_once(amounts, call_id=None):
    def pay(member):
        body = {"member_id": member, "amount": amounts[member], "reference": secrets.token_hex(8)}
        return send("/payments", {**body, "call_id": call_id}, copy=member % 2)["id"]

    with ThreadPoolExecutor(16) as pool:
        return list(pool.map(pay, amounts))


def true_up_at_once(segment):
    def true_up(copy):
        made = send("/true-ups", {"segment_id": segment}, copy, may_get="no_surplus")
        return made["members"] if made else []

    with ThreadPoolExecutor(2) as pool:
        return list(pool.map(true_up, range(2)))


def enter_at_once(path, body, code):
    """Sends one entry to both copies in several spellings, and returns the one reply that took it."""

    def enter(n):
        spelling = ["A-17", "Ａ－１７", "a\u204317", "A\u301c17"][n // 2]
        return send(path, {**body, "reference": spelling}, n % 2, may_get=code)

    with ThreadPoolExecutor(8) as pool:
        [accepted] = [reply for reply in pool.map(enter, range(8)) if reply]
    return accepted


def run():
    members = [send("/members", {"name": f"Carrier {n}"})["id"] for n in range(MEMBERS)]
    percents = [Decimal(100_000_000 // MEMBERS - n) / 1_000_000 for n in range(MEMBERS)]
    percents[0] += 100 - sum(percents)
    shares = [{"member_id": m, "percent": p} for m, p in zip(members, percents)]

    budget_lines = []
    for n in range(SEGMENTS):
        segment = send("/segments", {"name": f"S{n}", "kind": "cable", "shares": shares})["id"]
        line = {"segment_id": segment, "description": "Ship", "amount": BUDGET, "needed_on": DUE}
        budget_lines.append(send("/budget-lines", line)["id"])

    call = timed("call", lambda: send("/calls", {"through": DUE, "due_on": DUE}))
    assert call["total"] == BUDGET * SEGMENTS

    amount = Decimal(LARGEST // LINES) - Decimal("0.01")
    lines = [
        {"budget_line_id": budget_lines[n % SEGMENTS], "description": "é" * 1000, "amount": amount}
        for n in range(LINES)
    ]
    invoice = {"supplier": "Marine", "reference": "1", "issued_on": DUE, "total": amount * LINES}
    added = timed("invoice", lambda: send("/invoices", {**invoice, "lines": lines}))
    shown = timed("show invoice", lambda: send(f"/invoices/{added['id']}"))
    assert sum(p["amount"] for line in shown["lines"] for p in line["portions"]) == amount * LINES

    note = {"reference": "1", "amount": round(amount / 7, 2)}
    timed("credit note", lambda: send(f"/invoice-lines/{added['line_ids'][0]}/credit-notes", note))
    portions = send(f"/invoices/{added['id']}")["lines"][0]["portions"]
    for portion, percent in zip(portions, percents, strict=True):
        fair = (amount - note["amount"]) * percent / 100
        assert abs(portion["amount"] - portion["credited"] - fair) < Decimal("0.01")

    # The real clock can't be moved, so the due date is.
    backdate = "update cash_call set due_on = current_date - 2"
    subprocess.run(["psql", "-qc", backdate, os.environ["DATABASE_URL"]], check=True)

    defaulter, others = members[0], members[1:]
    cover = timed("default", lambda: send("/defaults", {"member_id": defaulter, "due_on": DUE}))
    debt = statement(defaulter)["overdue"]
    assert cover["spread"] == debt

    # Some members name the call for cover, so that's paid although their own lines are due first.
    asked = dict.fromkeys(others[:4], 0)
    for line in send(f"/calls/{cover['call_id']}")["lines"]:
        if line["member_id"] in asked:
            asked[line["member_id"]] += line["amount"]
    timed("named payments", lambda: pay_at_once(asked, cover["call_id"]))
    for member, paid in asked.items():
        segments = statement(member)["segments"]
        assert sum(segment["cover_paid"] for segment in segments) == paid
        assert all(segment["advanced"] == 0 for segment in segments)

    owed = timed("statements", lambda: {member: statement(member)["owed"] for member in others})
    timed("payments", lambda: pay_at_once(owed))

    # Each segment's line of cover gets its proportion of a part payment, to within a cent.
    part = round(debt / 3, 2)
    timed("part repayment", lambda: pay_at_once({defaulter: part}))
    for member in others:
        for segment in statement(member)["segments"]:
            fair = segment["cover_paid"] * part / debt
            assert abs(segment["cover_repaid"] - fair) < Decimal("0.01")

    [wire] = timed("repayment", lambda: pay_at_once({defaulter: debt - part}, call["id"]))
    for member in others:
        account = statement(member)
        assert account["owed"] == 0
        assert account["credit"] == sum(segment["cover_paid"] for segment in account["segments"])
        debt -= account["credit"]
    assert debt == 0

    # The wire bounces, and what the others got back from it pays their new cover.
    reversal = {"reason": "é" * 1000, "due_on": DUE}
    again = timed("reversal", lambda: send(f"/transfers/{wire}/reverse", reversal))
    called = send(f"/calls/{again['call_id']}")["total"]
    assert called == statement(defaulter)["owed"] == cover["spread"] - part

    # Both copies true up one segment at once. Every surplus there is given, and given once.
    send(f"/budget-lines/{budget_lines[-1]}/close", {})
    surplus = {m: -statement(m)["segments"][-1]["carried_forward"] for m in members}
    last = statement(defaulter)["segments"][-1]["segment_id"]
    refused, given = sorted(timed("true-ups", lambda: true_up_at_once(last)), key=len)
    assert refused == []
    assert {each["member_id"]: each["released"] + each["returned"] for each in given} == surplus
    assert all(statement(m)["segments"][-1]["carried_forward"] == 0 for m in members)

    # Copies that race are entered once, and once more when the first has been credited in full.
    small = {**invoice, "total": amount, "lines": lines[:1]}
    for _ in range(2):
        [line_id] = enter_at_once("/invoices", small, "duplicate_invoice")["line_ids"]
        notes = f"/invoice-lines/{line_id}/credit-notes"
        enter_at_once(notes, {"amount": amount}, "duplicate_reference")
    enter_at_once("/payments", {"member_id": others[0], "amount": 1}, "duplicate_reference")


servers = [
    subprocess.Popen(
        [os.environ["PROGRAM"]], env={**os.environ, "PORT": str(port), "ADMIN_TOKEN": TOKEN}
    )
    for port in PORTS
]
try:
    for port in PORTS:
        wait_until_up(port)
    run()
finally:
    for server in servers:
        server.terminate()
        server.wait()
