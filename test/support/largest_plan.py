"""Lists 200 servers, each of which waits for all those before it, and stops them in order.

Then a new power failure closes that outage, and the power comes back.
"""
import datetime
import json
import os
import socket
import subprocess
import sys
import tempfile
import time
import urllib.error
import urllib.request

MAX_MACHINES = 200
EMAIL, PASSWORD = "manager@example.com", "a-long-test-password"


def free_port():
    with socket.socket() as probe:
        probe.bind(("127.0.0.1", 0))
        return probe.getsockname()[1]


PORT = free_port()
SITE = f"http://127.0.0.1:{PORT}"
browser = urllib.request.build_opener(
    urllib.request.HTTPCookieProcessor(), urllib.request.ProxyHandler({})
)


def call(export, **arguments):
    headers = {"content-type": "application/json", "origin": SITE}
    request = urllib.request.Request(f"{SITE}/_calls/{export}", json.dumps(arguments).encode(), headers)
    return json.load(browser.open(request, timeout=30))


def wait_until_serving():
    for _ in range(300):
        try:
            return browser.open(f"{SITE}/healthz", timeout=30)
        except urllib.error.URLError:
            time.sleep(0.1)
    sys.exit("The server didn't start.")


def fill_plan():
    ids = []
    for number in range(MAX_MACHINES):
        entered = {"name": f"{number:060}", "minutes": 240, "waits_for": ids, "instructions": "x" * 2000}
        ids.append(call("planning/add", entered=entered))
    return ids


def stop_everything(ids):
    an_hour_ago = datetime.datetime.now(datetime.timezone.utc) - datetime.timedelta(hours=1)
    call("power/enter_reading", minutes=1440, read_at=an_hour_ago.isoformat())
    outage = call("board/current")["outage"]
    outage_id = outage["id"]
    for machine_id in ids:
        call("shutdown/claim_machine", outage_id=outage_id, id=machine_id)

    claims = {held["machine_id"]: held for held in call("board/current")["outage"]["claims"]}
    for machine_id in ids:
        call("shutdown/report_stopped", seen=claims[machine_id], even_out_of_turn=False)

    return outage


def fail_again(outage):
    answer = {"last": outage["reading"], "choice": "new_failure"}
    call("power/enter_reading", minutes=1440, read_at=call("board/time"), answer=answer)
    return call("board/current")["outage"]


def end_with_everything_claimed(outage, ids):
    for machine_id in ids:
        call("shutdown/claim_machine", outage_id=outage["id"], id=machine_id)

    call("power/end_outage", outage_id=outage["id"], seen=outage["reading"])


with tempfile.TemporaryDirectory() as data:
    settings = {"PORT": str(PORT), "DATA": data, "ADMIN_EMAIL": EMAIL, "ADMIN_PASSWORD": PASSWORD}
    server = subprocess.Popen([sys.argv[1]], env=os.environ | settings)
    try:
        wait_until_serving()
        call("account/sign_in", email=EMAIL, password=PASSWORD)
        ids = fill_plan()
        end_with_everything_claimed(fail_again(stop_everything(ids)), ids)
        counts = [(past["stopped"], past["listed"]) for past in call("history/list")]
        assert counts == [(0, MAX_MACHINES), (MAX_MACHINES, MAX_MACHINES)], counts
    finally:
        server.terminate()
        server.wait()
