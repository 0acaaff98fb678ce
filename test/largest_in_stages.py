#!/usr/bin/env python3
"""Runs the largest network's slowest scenario, with every company using all nine stages."""
from support import (
    COMPANIES, LARGEST, add_scenario, all_failing, check_report, fill_network, run, with_server,
)

# The last stage cedes all that's left, so only rounding lets any loss come to rest.
PROGRAMME = [{"stage": stage, "share": 0.1} for stage in range(1, 9)] + [{"stage": 9, "share": 0.5}] * 2


def check_stages(report):
    for line in report["companies"]:
        stages = line["stages"]
        assert [each["stage"] for each in stages] == list(range(1, 10))
        assert stages[0]["subject"] == line["loss"] + line["assumed"]
        assert sum(each["paid"] for each in stages) == line["recovered"]
        for lower, upper in zip(stages, stages[1:]):
            left = lower["subject"] - min(lower["subject"] / 10, LARGEST)
            assert upper["subject"] * 100 == int(left * 100)


def main():
    ids = fill_network(PROGRAMME)
    endless = run(add_scenario("Endless spiral", ids, 10**8))
    check_report(endless, 10**8 * COMPANIES)
    check_stages(endless)
    assert all(line["unsettled"] > 0 and line["returned"] > 0 for line in endless["companies"])

    ruin = run(add_scenario("Largest losses", ids, LARGEST, all_failing(ids)))
    check_report(ruin, LARGEST * COMPANIES)
    check_stages(ruin)
    assert ruin["unsettled"] == 0


with_server(main)
