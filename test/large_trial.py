#!/usr/bin/env python3
"""Reports 500 farms of 8 varieties to the built server, from several connections at once. It then
kills the server, starts it again, and checks every farm in the results."""
import contextlib, http.cookiejar, json, os, subprocess, time, urllib.error, urllib.request, uuid
from concurrent.futures import ThreadPoolExecutor

URL = os.environ["URL"]
FARMS = 500
VARIETIES = [{"id": n, "name": f"Clone {n}"} for n in range(8)]
LOGIN = {"email": "admin@example.com", "password": "a-long-password"}

cookies = urllib.request.HTTPCookieProcessor(http.cookiejar.CookieJar())
browser = urllib.request.build_opener(urllib.request.ProxyHandler({}), cookies)


def call(export, **arguments):
    headers = {"Content-Type": "application/json", "Origin": URL, "Idempotency-Key": str(uuid.uuid4())}
    request = urllib.request.Request(f"{URL}/_calls/{export}", json.dumps(arguments).encode(), headers)
    try:
        with browser.open(request, timeout=60) as reply:
            return json.loads(reply.read() or "null")
    except urllib.error.HTTPError as refusal:
        raise SystemExit(f"{export}: {refusal.code} {refusal.read().decode()}")


@contextlib.contextmanager
def server():
    settings = {"ADMIN_EMAIL": LOGIN["email"], "ADMIN_PASSWORD": LOGIN["password"]}
    with open("server.log", "a") as log:
        process = subprocess.Popen([os.environ["PROGRAM"]], env=os.environ | settings, stdout=log, stderr=log)
    try:
        wait_until_up()
        yield
    finally:
        process.kill()
        process.wait()


def wait_until_up():
    for _ in range(600):
        with contextlib.suppress(OSError):
            return browser.open(f"{URL}/healthz", timeout=5).close()
        time.sleep(0.1)
    raise SystemExit("the server didn't start")


def weights(farm):
    """In kg from 20 square meters. Zero is a failed plot, and every tenth farm lacks its last."""
    return [(farm * 7 + plot * 13) % 60 for plot in range(7 if farm % 10 == 0 else 8)]


def harvest(trial_id, officer_id, farm):
    details = {"name": f"Farm {farm}", "region": "benue", "officer_id": officer_id}
    farm_id = call("farms/add", trial_id=trial_id, details=details)
    for variety, weight in zip(VARIETIES, weights(farm)):
        outcome = {"harvested": {"area": 20, "weight": weight}} if weight else {"failed": "drought"}
        change = {"was": {"outcome": "missing"}, "now": {"outcome": outcome}}
        call("plots/report", farm_id=farm_id, variety=variety, change=change)


with server():
    call("account/sign_in", **LOGIN)
    officer_id = call("people/list")[0]["id"]
    trial_id = call("trials/start", plan={"name": "Nationwide", "varieties": VARIETIES})
    with ThreadPoolExecutor(8) as pool:
        list(pool.map(lambda farm: harvest(trial_id, officer_id, farm), range(FARMS)))

with server():
    started = time.monotonic()
    results = call("results/of_trial", trial_id=trial_id)
    print(f"The results took {time.monotonic() - started:.3f} s.")

expected = {f"Farm {n}": [kg * 500 for kg in weights(n)] for n in range(FARMS) if n % 10}
assert {farm["name"]: farm["harvest"]["yields"] for farm in results["farms"]} == expected
assert len(results["waiting"]) == FARMS // 10
