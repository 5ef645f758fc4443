"""Lists 200 servers, each of which waits for all those before it, and stops them in order."""
import json
import os
import socket
import subprocess
import sys
import tempfile
import time
import urllib.error
import urllib.request

MAX_MACHINES = 200
EMAIL, PASSWORD = "manager@example.com", "a-long-test-password"


def free_port():
    with socket.socket() as probe:
        probe.bind(("127.0.0.1", 0))
        return probe.getsockname()[1]


PORT = free_port()
SITE = f"http://127.0.0.1:{PORT}"
browser = urllib.request.build_opener(
    urllib.request.HTTPCookieProcessor(), urllib.request.ProxyHandler({})
)


def call(export, **arguments):
    headers = {"content-type": "application/json", "origin": SITE}
    request = urllib.request.Request(f"{SITE}/_calls/{export}", json.dumps(arguments).encode(), headers)
    return json.load(browser.open(request, timeout=30))


def wait_until_serving():
    for _ in range(300):
        try:
            return browser.open(f"{SITE}/healthz", timeout=30)
        except urllib.error.URLError:
            time.sleep(0.1)
    sys.exit("The server didn't start.")


def fill_plan():
    ids = []
    for number in range(MAX_MACHINES):
        entered = {"name": f"{number:060}", "minutes": 240, "waits_for": ids, "instructions": "x" * 2000}
        ids.append(call("planning/add", entered=entered))
    return ids


def stop_everything(ids):
    call("power/enter_reading", minutes=1440, read_at=call("board/time"))
    outage = call("board/current")["outage"]
    outage_id = outage["id"]
    for machine_id in ids:
        call("shutdown/claim_machine", outage_id=outage_id, id=machine_id)

    claims = {held["machine_id"]: held for held in call("board/current")["outage"]["claims"]}
    for machine_id in ids:
        call("shutdown/report_stopped", seen=claims[machine_id], even_out_of_turn=False)

    call("power/end_outage", outage_id=outage_id, seen=outage["reading"])
    return call("history/report", id=outage_id)["overview"]


with tempfile.TemporaryDirectory() as data:
    settings = {"PORT": str(PORT), "DATA": data, "ADMIN_EMAIL": EMAIL, "ADMIN_PASSWORD": PASSWORD}
    server = subprocess.Popen([sys.argv[1]], env=os.environ | settings)
    try:
        wait_until_serving()
        call("account/sign_in", email=EMAIL, password=PASSWORD)
        overview = stop_everything(fill_plan())
        assert overview["stopped"] == overview["listed"] == MAX_MACHINES, overview
    finally:
        server.terminate()
        server.wait()
