#!/usr/bin/env python3
"""Fills a network to its limits through the built server, and runs its slowest scenario."""
import time
from concurrent.futures import ThreadPoolExecutor
from datetime import datetime
from decimal import Decimal

from support import (
    COMPANIES, CONTRACTS, LARGEST, add_scenario, all_failing, call, check_report, fill_network, run,
    run_path, with_server,
)

CORRECTION = {"share": 0.1, "threshold": 0, "limit": LARGEST - 1}


def lose_token_during_run(scenario):
    """Only here does a run last long enough for this."""
    account = call("/accounts", {"name": "Leaver", "role": "modeler"}, 201)["id"]
    token = call(f"/accounts/{account}/token", {}, 201)["token"]
    with ThreadPoolExecutor(1) as modeler:
        running = modeler.submit(call, run_path(scenario), {}, 401, token)
        time.sleep(1)
        call(f"/accounts/{account}/token", {}, 201)
        assert not running.done(), "the run ended before its token did"
    running.result()
    assert all(each["created_by"] != account for each in call("/networks/1/runs")["items"])


def correct_and_overtake():
    """Lowers the first contract's limit during a slow run, and saves a quick one."""
    time.sleep(1)
    contract = call("/networks/1/contracts?limit=1")["items"][0]
    call(f"/networks/1/contracts/{contract.pop('id')}", contract | CORRECTION, method="PUT")
    call(run_path(add_scenario("Quick", [contract["cedent_id"]], 0.01)), {}, 201)


def check_order_of_runs():
    quick, slow = call("/networks/1/runs")["items"]
    assert quick["scenario_name"] == "Quick"
    moment = datetime.fromisoformat
    assert moment(slow["as_of"]) < moment(quick["as_of"]) <= moment(quick["created_at"])
    assert moment(quick["created_at"]) < moment(slow["created_at"])
    for each, limit in [(slow, LARGEST), (quick, CORRECTION["limit"])]:
        assert call(f"/runs/{each['id']}/contracts?limit=1")["items"][0]["limit"] == limit


def check_endless_spiral(ids):
    scenario = add_scenario("Endless spiral", ids, 10**8)
    with ThreadPoolExecutor(2) as modelers:
        others = [modelers.submit(lose_token_during_run, scenario), modelers.submit(correct_and_overtake)]
        report = run(scenario)
    for other in others:
        other.result()

    check_order_of_runs()
    check_report(report, 10**8 * COMPANIES)
    assert report["unsettled"] == report["loss"]
    assert all(line["returned"] > 0 for line in report["companies"])


def check_largest_losses(ids):
    report = run(add_scenario("Largest losses", ids, LARGEST, all_failing(ids)))
    check_report(report, LARGEST * COMPANIES)
    assert report["unsettled"] == 0 and len(report["exhausted_contracts"]) == CONTRACTS


def check_another_total(ids):
    cent, share = Decimal("0.01"), LARGEST // COMPANIES
    report = run(add_scenario("Resized", ids, LARGEST, all_failing(ids)), total=LARGEST - cent)
    check_report(report, LARGEST * COMPANIES, total=LARGEST - cent)

    # All the losses tie, so the last name is the one that's a cent short.
    parts = [line["loss"] for line in sorted(report["companies"], key=lambda line: line["name"])]
    assert parts == [share] * (COMPANIES - 1) + [share - cent]


def main():
    ids = fill_network([{"share": 0.1}] * 10)  # so no loss ever comes to rest
    extra = {"name": "Extra", "cedent_id": ids[0], "reinsurer_id": ids[1], "share": 0.1, "limit": 1}
    assert call("/networks/1/contracts", extra, 409)["code"] == "network_full"

    check_endless_spiral(ids)
    check_largest_losses(ids)
    check_another_total(ids)


with_server(main)
