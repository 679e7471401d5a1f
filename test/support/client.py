"""Starts the built server, and calls it as the page would."""
import contextlib, http.cookiejar, json, os, subprocess, time, urllib.error, urllib.request, uuid

URL = os.environ["URL"]
LOGIN = {"email": "admin@example.com", "password": "a-long-password"}

cookies = urllib.request.HTTPCookieProcessor(http.cookiejar.CookieJar())
browser = urllib.request.build_opener(urllib.request.ProxyHandler({}), cookies)


def call(export, **arguments):
    headers = {"Content-Type": "application/json", "Origin": URL, "Idempotency-Key": str(uuid.uuid4())}
    request = urllib.request.Request(f"{URL}/_calls/{export}", json.dumps(arguments).encode(), headers)
    try:
        with browser.open(request, timeout=60) as reply:
            return json.loads(reply.read() or "null")
    except urllib.error.HTTPError as refusal:
        raise SystemExit(f"{export}: {refusal.code} {refusal.read().decode()}")


@contextlib.contextmanager
def server():
    settings = {"ADMIN_EMAIL": LOGIN["email"], "ADMIN_PASSWORD": LOGIN["password"], "SMTP": "log"}
    with open("server.log", "a") as log:
        process = subprocess.Popen([os.environ["PROGRAM"]], env=os.environ | settings, stdout=log, stderr=log)
    try:
        wait_until_up()
        yield
    finally:
        process.kill()
        process.wait()


def wait_until_up():
    for _ in range(600):
        with contextlib.suppress(OSError):
            return browser.open(f"{URL}/healthz", timeout=5).close()
        time.sleep(0.1)
    raise SystemExit("the server didn't start")
