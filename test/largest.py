#!/usr/bin/env python3
"""Fills a network to its limits through the built server, and runs its slowest scenario."""
import json
import os
import subprocess
import time
import urllib.error
import urllib.request
from concurrent.futures import ThreadPoolExecutor
from datetime import datetime
from decimal import Decimal

TOKEN = "a-token-for-this-script"
COMPANIES, CONTRACTS, LARGEST = 200, 2000, 10**12
CORRECTION = {"share": 0.1, "threshold": 0, "limit": LARGEST - 1}


def call(path, body=None, status=200, token=TOKEN, method=None):
    request = urllib.request.Request(
        os.environ["URL"] + path,
        data=None if body is None else json.dumps(body).encode(),
        headers={"authorization": f"Bearer {token}", "content-type": "application/json"},
        method=method,
    )
    try:
        reply = urllib.request.urlopen(request, timeout=300)
    except urllib.error.HTTPError as refusal:
        reply = refusal
    text = reply.read()
    assert reply.status == status, (path, reply.status, text)
    return json.loads(text, parse_float=Decimal)


def wait_until_up():
    for _ in range(300):
        try:
            return call("/networks")
        except urllib.error.URLError:
            time.sleep(0.1)
    raise SystemExit("the server didn't start")


def long_name(number):
    return f"{number:04}".ljust(100, "ü")


def fill_network(programme):
    """Each company cedes to each of the next ten, on the terms that `programme` lists."""
    call("/networks", {"name": "Largest"}, 201)
    ids = [
        call("/networks/1/companies", {"name": long_name(at)}, 201)["id"] for at in range(COMPANIES)
    ]
    assert call("/networks/1/companies", {"name": "Extra"}, 409)["code"] == "network_full"

    def add(at):
        reinsurer = ids[(at + 1 + at // COMPANIES) % COMPANIES]
        parties = {"cedent_id": ids[at % COMPANIES], "reinsurer_id": reinsurer}
        terms = {"name": long_name(at), "limit": LARGEST} | programme[at // COMPANIES]
        call("/networks/1/contracts", parties | terms, 201)

    with ThreadPoolExecutor(4) as modelers:
        list(modelers.map(add, range(CONTRACTS)))
    return ids


def run(name, ids, amount, failures, meanwhile=(), total=None):
    losses = [{"company_id": each, "amount": amount} for each in ids]
    scenario = call("/networks/1/scenarios", {"name": name, "losses": losses, "failures": failures}, 201)
    started = time.monotonic()
    path = f"/networks/1/scenarios/{scenario['id']}/runs" + (f"?total={total}" if total else "")
    with ThreadPoolExecutor(1 + len(meanwhile)) as modelers:
        running = modelers.submit(call, path, {}, 201)
        others = [modelers.submit(other, path) for other in meanwhile]
        while not running.done():
            asked = time.monotonic()
            call("/networks")
            assert time.monotonic() - asked < 5, "a run holds up other callers"
            time.sleep(0.2)
    for other in others:
        other.result()
    run_id = running.result()["id"]
    print(f"{name}: {time.monotonic() - started:.1f} s")

    report = call(f"/runs/{run_id}")
    accounted = sum(line["retained"] + line["unsettled"] for line in report["companies"])
    assert accounted == report["loss"] == (total or amount * COMPANIES)
    assert report["scenario_loss"] == amount * COMPANIES

    page = call(f"/runs/{run_id}/contracts")
    lines = page["items"]
    while page.get("next"):
        page = call(f"/runs/{run_id}/contracts?after={page['next']}")
        lines += page["items"]
    assert len(lines) == CONTRACTS and all(line["paid"] <= LARGEST for line in lines)
    return report


def lose_token_during_run(path):
    """Only here does a run last long enough for this."""
    account = call("/accounts", {"name": "Leaver", "role": "modeler"}, 201)["id"]
    token = call(f"/accounts/{account}/token", {}, 201)["token"]
    with ThreadPoolExecutor(1) as modeler:
        running = modeler.submit(call, path, {}, 401, token)
        time.sleep(1)
        call(f"/accounts/{account}/token", {}, 201)
        assert not running.done(), "the run ended before its token did"
    running.result()
    assert all(each["created_by"] != account for each in call("/networks/1/runs")["items"])


def correct_and_overtake(_path):
    """Lowers the first contract's limit during a slow run, and saves a quick one."""
    time.sleep(1)
    contract = call("/networks/1/contracts?limit=1")["items"][0]
    call(f"/networks/1/contracts/{contract.pop('id')}", contract | CORRECTION, method="PUT")
    losses = [{"company_id": contract["cedent_id"], "amount": 0.01}]
    scenario = call("/networks/1/scenarios", {"name": "Quick", "losses": losses}, 201)
    call(f"/networks/1/scenarios/{scenario['id']}/runs", {}, 201)


def check_order_of_runs():
    quick, slow = call("/networks/1/runs")["items"]
    assert quick["scenario_name"] == "Quick"
    moment = datetime.fromisoformat
    assert moment(slow["as_of"]) < moment(quick["as_of"]) <= moment(quick["created_at"])
    assert moment(quick["created_at"]) < moment(slow["created_at"])
    for each, limit in [(slow, LARGEST), (quick, CORRECTION["limit"])]:
        assert call(f"/runs/{each['id']}/contracts?limit=1")["items"][0]["limit"] == limit


def main():
    ids = fill_network([{"share": 0.1}] * 10)  # so no loss ever comes to rest
    extra = {"name": "Extra", "cedent_id": ids[0], "reinsurer_id": ids[1], "share": 0.1, "limit": 1}
    assert call("/networks/1/contracts", extra, 409)["code"] == "network_full"

    endless = run("Endless spiral", ids, 10**8, [], [lose_token_during_run, correct_and_overtake])
    check_order_of_runs()
    assert endless["unsettled"] == endless["loss"]
    assert all(line["returned"] > 0 for line in endless["companies"])

    failures = [{"company_id": each, "pays": 0.999999} for each in ids]
    ruin = run("Largest losses", ids, LARGEST, failures)
    assert ruin["unsettled"] == 0 and len(ruin["exhausted_contracts"]) == CONTRACTS

    # All the losses tie, so the last name is the one that's a cent short.
    cent, share = Decimal("0.01"), LARGEST // COMPANIES
    resized = run("Resized", ids, LARGEST, failures, total=LARGEST - cent)
    parts = [line["loss"] for line in sorted(resized["companies"], key=lambda line: line["name"])]
    assert parts == [share] * (COMPANIES - 1) + [share - cent]


def with_server(scene):
    server = subprocess.Popen([os.environ["PROGRAM"]], env={**os.environ, "ADMIN_TOKEN": TOKEN})
    try:
        wait_until_up()
        scene()
    finally:
        server.terminate()
        server.wait()


if __name__ == "__main__":
    with_server(main)
