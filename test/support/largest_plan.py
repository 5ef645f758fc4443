"""Lists 200 servers, each of which waits for all those before it, and stops them in order.

Then a new power failure closes that outage, and the power comes back. They're all stopped once
more, are still off through another outage, and are brought back up in order. A reading is
corrected from behind a long log of others from the same instant.
"""
import datetime
import json
import os
import socket
import subprocess
import sys
import tempfile
import time
import urllib.error
import urllib.request

MAX_MACHINES = 200
TIED_READINGS = 1000  # There's no limit on these.
EMAIL, PASSWORD = "manager@example.com", "a-long-test-password"


def free_port():
    with socket.socket() as probe:
        probe.bind(("127.0.0.1", 0))
        return probe.getsockname()[1]


PORT = free_port()
SITE = f"http://127.0.0.1:{PORT}"
browser = urllib.request.build_opener(
    urllib.request.HTTPCookieProcessor(), urllib.request.ProxyHandler({})
)


def call(export, **arguments):
    headers = {"content-type": "application/json", "origin": SITE}
    request = urllib.request.Request(f"{SITE}/_calls/{export}", json.dumps(arguments).encode(), headers)
    return json.load(browser.open(request, timeout=30))


def wait_until_serving():
    for _ in range(300):
        try:
            return browser.open(f"{SITE}/healthz", timeout=30)
        except urllib.error.URLError:
            time.sleep(0.1)
    sys.exit("The server didn't start.")


def fill_plan():
    ids = []
    for number in range(MAX_MACHINES):
        entered = {"name": f"{number:060}", "minutes": 240, "waits_for": ids, "instructions": "x" * 2000}
        entered["start_instructions"] = "y" * 2000
        ids.append(call("planning/add", entered=entered))
    return ids


def cut_power(read_at):
    call("power/enter_reading", minutes=1440, read_at=read_at)
    return call("board/current")["outage"]


def restore_power(outage):
    call("power/end_outage", outage_id=outage["id"], seen=outage["reading"])


def stop_everything(outage, ids):
    outage_id = outage["id"]
    for machine_id in ids:
        call("shutdown/claim_machine", outage_id=outage_id, id=machine_id)

    claims = {held["machine_id"]: held for held in call("board/current")["outage"]["claims"]}
    for machine_id in ids:
        call("shutdown/report_stopped", seen=claims[machine_id], even_out_of_turn=False)

    return outage


def correct(outage, minutes):
    return call("correcting/correct_reading", outage_id=outage["id"], id=outage["reading_id"], seen=outage["reading"], minutes=minutes)


def correct_among_ties(outage):
    assert correct(outage, 0)
    for _ in range(TIED_READINGS):
        call("power/enter_reading", minutes=1439, read_at=outage["reading"]["read_at"])

    before = call("board/current")["outage"]
    assert before["correctable"][outage["reading_id"]]["minutes"] == 0
    assert not correct(before, 1440)
    after = call("board/current")["outage"]
    assert after["reading"]["minutes"] == 1439 and after["claims"] == before["claims"]
    return after


def fail_again(outage):
    answer = {"last": outage["reading"], "choice": "new_failure"}
    call("power/enter_reading", minutes=1440, read_at=call("board/time"), answer=answer)
    return call("board/current")["outage"]


def end_with_everything_claimed(outage, ids):
    for machine_id in ids:
        call("shutdown/claim_machine", outage_id=outage["id"], id=machine_id)

    restore_power(outage)


def stay_off_through_an_outage(ids):
    outage = cut_power(call("board/time"))
    assert sorted(outage["still_off"]) == sorted(ids)
    call("shutdown/report_running", outage_id=outage["id"], id=ids[0])
    restore_power(outage)


def bring_everything_up(ids):
    outage_id = call("board/current")["restart"]["outage_id"]
    for machine_id in ids:
        call("restart/claim_machine", outage_id=outage_id, id=machine_id)

    assert call("restart/my_instructions") == {machine_id: "y" * 2000 for machine_id in ids}
    listed = call("board/current")["restart"]["listed"]
    for machine_id in reversed(ids):
        seen = listed[machine_id]["held"]
        call("restart/report_back_up", outage_id=outage_id, id=machine_id, seen=seen, even_out_of_turn=False)

    assert call("history/report", id=outage_id)["all_back_up_at"]


with tempfile.TemporaryDirectory() as data:
    settings = {"PORT": str(PORT), "DATA": data, "ADMIN_EMAIL": EMAIL, "ADMIN_PASSWORD": PASSWORD}
    server = subprocess.Popen([sys.argv[1]], env=os.environ | settings)
    try:
        wait_until_serving()
        call("account/sign_in", email=EMAIL, password=PASSWORD)
        ids = fill_plan()
        an_hour_ago = datetime.datetime.now(datetime.timezone.utc) - datetime.timedelta(hours=1)
        first = stop_everything(cut_power(an_hour_ago.isoformat()), ids)
        end_with_everything_claimed(fail_again(correct_among_ties(first)), ids)
        restore_power(stop_everything(cut_power(call("board/time")), ids))
        stay_off_through_an_outage(ids)
        bring_everything_up(ids[1:])
        counts = [(past["stopped"], past["listed"]) for past in call("history/list")]
        stopped = [MAX_MACHINES - 1, MAX_MACHINES, 0, MAX_MACHINES]
        assert counts == [(count, MAX_MACHINES) for count in stopped], counts
    finally:
        server.terminate()
        server.wait()
