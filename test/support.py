"""What the scripts here share: the built server, the largest network, and runs of it.

This has no #! line, so it isn't run as a test itself.
"""
import json
import os
import subprocess
import time
import urllib.error
import urllib.request
from concurrent.futures import ThreadPoolExecutor
from decimal import Decimal

TOKEN = "a-token-for-this-script"
COMPANIES, CONTRACTS, LARGEST = 200, 2000, 10**12


def call(path, body=None, status=200, token=TOKEN, method=None):
    request = urllib.request.Request(
        os.environ["URL"] + path,
        data=None if body is None else json.dumps(body).encode(),
        headers={"authorization": f"Bearer {token}", "content-type": "application/json"},
        method=method,
    )
    try:
        reply = urllib.request.urlopen(request, timeout=300)
    except urllib.error.HTTPError as refusal:
        reply = refusal
    text = reply.read()
    assert reply.status == status, (path, reply.status, text)
    return json.loads(text, parse_float=Decimal)


def wait_until_up():
    for _ in range(300):
        try:
            return call("/networks")
        except urllib.error.URLError:
            time.sleep(0.1)
    raise SystemExit("the server didn't start")


def with_server(scene):
    server = subprocess.Popen([os.environ["PROGRAM"]], env={**os.environ, "ADMIN_TOKEN": TOKEN})
    try:
        wait_until_up()
        scene()
    finally:
        server.terminate()
        server.wait()


def long_name(number):
    return f"{number:04}".ljust(100, "ü")


def fill_network(programme):
    """Each company cedes to each of the next ten, on the terms that `programme` lists."""
    call("/networks", {"name": "Largest"}, 201)
    ids = [
        call("/networks/1/companies", {"name": long_name(at)}, 201)["id"] for at in range(COMPANIES)
    ]
    assert call("/networks/1/companies", {"name": "Extra"}, 409)["code"] == "network_full"

    def add(at):
        reinsurer = ids[(at + 1 + at // COMPANIES) % COMPANIES]
        parties = {"cedent_id": ids[at % COMPANIES], "reinsurer_id": reinsurer}
        terms = {"name": long_name(at), "limit": LARGEST} | programme[at // COMPANIES]
        call("/networks/1/contracts", parties | terms, 201)

    with ThreadPoolExecutor(4) as modelers:
        list(modelers.map(add, range(CONTRACTS)))
    return ids


def add_scenario(name, ids, amount, failures=()):
    """Each of these companies loses the amount."""
    losses = [{"company_id": each, "amount": amount} for each in ids]
    return call("/networks/1/scenarios", {"name": name, "losses": losses, "failures": failures}, 201)


def all_failing(ids):
    return [{"company_id": each, "pays": 0.999999} for each in ids]


def run_path(scenario):
    return f"/networks/1/scenarios/{scenario['id']}/runs"


def run(scenario, total=None):
    """Returns the report, and checks that other callers are served while it's worked out."""
    started = time.monotonic()
    with ThreadPoolExecutor(1) as modeler:
        running = modeler.submit(call, run_path(scenario) + (f"?total={total}" if total else ""), {}, 201)
        while not running.done():
            asked = time.monotonic()
            call("/networks")
            assert time.monotonic() - asked < 5, "a run holds up other callers"
            time.sleep(0.2)
    print(f"{scenario['name']}: {time.monotonic() - started:.1f} s")
    return call(f"/runs/{running.result()['id']}")


def contract_lines(report):
    path = f"/runs/{report['id']}/contracts"
    page = call(path)
    lines = page["items"]
    while page.get("next"):
        page = call(f"{path}?after={page['next']}")
        lines += page["items"]
    return lines


def check_report(report, scenario_loss, total=None):
    """No cent is lost, and every contract has a line and keeps to its limit."""
    accounted = sum(line["retained"] + line["unsettled"] for line in report["companies"])
    assert accounted == report["loss"] == (total or scenario_loss)
    assert report["scenario_loss"] == scenario_loss

    lines = contract_lines(report)
    assert len(lines) == CONTRACTS and all(line["paid"] <= LARGEST for line in lines)
