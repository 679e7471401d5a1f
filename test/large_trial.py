#!/usr/bin/env python3
"""Reports 500 farms of 8 varieties to the built server, from several connections at once. It then
kills the server, starts it again, and checks every farm in the results. Last, it queries every odd
plot, sets some farms aside, and hands all 500 to another officer."""
import time
from concurrent.futures import ThreadPoolExecutor
from support.client import LOGIN, call, server

FARMS = 500
VARIETIES = [{"id": n, "name": f"Clone {n}"} for n in range(8)]


def weights(farm):
    """In kg from 20 square meters. Zero is a failed plot, and every tenth farm lacks its last."""
    return [(farm * 7 + plot * 13) % 60 for plot in range(7 if farm % 10 == 0 else 8)]


def harvest(trial_id, officer_id, farm):
    details = {"name": f"Farm {farm}", "region": "benue", "officer_id": officer_id}
    farm_id = call("farms/add", trial_id=trial_id, details=details)
    for variety, weight in zip(VARIETIES, weights(farm)):
        outcome = {"harvested": {"area": 20, "weight": weight}} if weight else {"failed": "drought"}
        change = {"was": {"outcome": "missing"}, "now": {"outcome": outcome}}
        call("plots/report", farm_id=farm_id, variety=variety, change=change)


with server():
    call("account/sign_in", **LOGIN)
    officer_id = call("people/list")[0]["id"]
    trial_id = call("trials/start", plan={"name": "Nationwide", "varieties": VARIETIES})
    with ThreadPoolExecutor(8) as pool:
        list(pool.map(lambda farm: harvest(trial_id, officer_id, farm), range(FARMS)))

with server():
    started = time.monotonic()
    results = call("results/of_trial", trial_id=trial_id)
    print(f"The results took {time.monotonic() - started:.3f} s.")

expected = {f"Farm {n}": [kg * 500 for kg in weights(n)] for n in range(FARMS) if n % 10}
assert {farm["name"]: farm["harvest"]["yields"] for farm in results["farms"]} == expected
assert len(results["waiting"]) == FARMS // 10


def is_odd(farm, plot):
    """None is over 60 t/ha, and the plots are all the same size."""
    own = weights(farm)[plot]
    others = [kg for other, kg in enumerate(weights(farm)) if kg and other != plot]
    return own > 3 * max(others) or 0 < 3 * own < min(others)


def listed():
    plots = call("checks/in_trial", trial_id=trial_id)["plots"]
    return plots, [(plot["farm"]["name"], plot["position"], plot["status"]) for plot in plots]


odd = [(f"Farm {n}", plot) for n in range(FARMS) for plot in range(len(weights(n))) if is_odd(n, plot)]
with server():
    plots, statuses = listed()
    assert odd and statuses == [(*plot, "odd") for plot in odd]
    with ThreadPoolExecutor(8) as pool:
        list(pool.map(lambda plot: call("checks/ask", seen=plot["revision"], question="ọ" * 300), plots))
    set_aside = {plot["farm"]["name"]: plot["farm"]["id"] for plot in plots[::2]}
    for farm_id in set_aside.values():
        call("asides/set_aside", seen=call("farms/one", id=farm_id)["aside"], reason="ọ" * 300)

with server():
    assert listed()[1] == [(*plot, "queried") for plot in odd]
    later = call("results/of_trial", trial_id=trial_id)

assert {farm["name"] for farm in later["farms"]} == expected.keys() - set_aside.keys()
assert len(later["farms"]) + len(later["waiting"]) + len(later["set_aside"]) == FARMS
assert later["if_restored"] == results["farms"]

with server():
    call("people/invite", name="Bola", email="bola@example.com", role="officer")
    taker_id = call("people/list")[1]["id"]
    preview = call("handovers/preview", officer_id=officer_id)
    assert [farm["name"] for farm in preview["passing"][0]["farms"]] == [f"Farm {n}" for n in range(FARMS)]
    assert call("handovers/confirm", seen=preview["holdings"], officer_id=taker_id)["passed_count"] == FARMS

with server():
    assert [person["farm_count"] for person in call("people/list")] == [0, FARMS]
    assert call("results/of_trial", trial_id=trial_id) == later
    assert listed()[1] == [(*plot, "queried") for plot in odd]
