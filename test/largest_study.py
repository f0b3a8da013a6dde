#!/usr/bin/env python3
"""Takes the largest study that's allowed through two rounds on the built server.

That's 100 panelists and 200 statements, with the longest reasons. In round 1, 70 agree and 30
disagree, which settles nothing. In round 2 the 30 are gone, so every statement has to be accepted
and flagged.
"""
import http.client
import json
import os
import re
import subprocess
import tempfile
import time
import uuid
from concurrent.futures import ThreadPoolExecutor

PORT = int(os.environ["PORT"])
PASSWORD = "a-long-password"
PANELISTS, AGREEING, STATEMENTS = 100, 70, 200
WIDEST = "\U00020000"  # The limits count characters, and this one takes four bytes.
REASON = WIDEST * 1000


class Client:
    def __init__(self):
        self.cookie = ""

    def call(self, name, **arguments):
        connection = http.client.HTTPConnection("127.0.0.1", PORT, timeout=60)
        connection.request("POST", f"/_calls/{name}", json.dumps(arguments), {
            "Content-Type": "application/json",
            "Cookie": self.cookie,
            "Idempotency-Key": str(uuid.uuid4()),
        })
        reply = connection.getresponse()
        body = reply.read()
        connection.close()
        assert reply.status == 200, (name, reply.status, body)
        self.cookie = reply.getheader("Set-Cookie", self.cookie).split(";")[0]
        return json.loads(body)

    def timed(self, name, **arguments):
        began = time.monotonic()
        result = self.call(name, **arguments)
        print(f"{name}: {time.monotonic() - began:.2f} s")
        return result


def signed_in(email):
    client = Client()
    client.call("account/sign_in", email=email, password=PASSWORD)
    return client


def wait_for(find):
    deadline = time.monotonic() + 60
    while not (found := find()):
        assert time.monotonic() < deadline, "the server didn't get that far"
        time.sleep(0.2)
    return found


def is_listening():
    try:
        http.client.HTTPConnection("127.0.0.1", PORT).connect()
        return True
    except OSError:
        return False


def mailed_codes(log_path):
    with open(log_path) as log:
        codes = set(re.findall(r"/reset#([\w.-]+)", log.read()))
    return codes if len(codes) == PANELISTS else None


def seat_panel(lead, study, log_path):
    emails = [f"expert{i}@example.com" for i in range(PANELISTS)]
    lead.timed("panel/invite", id=study, lines="\n".join(emails))
    for code in wait_for(lambda: mailed_codes(log_path)):
        Client().call("reset/set_password", code=code, password=PASSWORD)
    return [signed_in(email) for email in emails]


def answer_all(panelist, study, rating):
    for entry in panelist.call("answers/sheet", id=study)["entries"]:
        opinion = {"rating": rating, "reason": REASON}
        change = {"was": None, "now": opinion}
        panelist.call("answers/save", id=study, question=entry["question"], change=change)


def hold_round(lead, study, panel):
    agenda = lead.call("rounds/next", id=study)["agenda"]
    lead.timed("rounds/open", id=study, seen=agenda)
    ratings = [8 if i < AGREEING else 2 for i in range(len(panel))]
    with ThreadPoolExecutor(16) as pool:
        list(pool.map(lambda panelist, rating: answer_all(panelist, study, rating), panel, ratings))
    assert lead.timed("closing/progress", id=study)["finished"] == len(panel)
    lead.timed("closing/close", id=study, round=agenda["round"])
    return [standing["finding"] for standing in lead.timed("results/standings", id=study)]


def play(log_path):
    wait_for(is_listening)
    lead = signed_in("lead@example.com")
    study = lead.call("studies/create", new_plan={"title": "The largest study"})
    lines = "\n".join(f"Statement {i} ".ljust(600, "x") for i in range(STATEMENTS))
    lead.timed("statements/add", id=study, lines=lines)
    panel = seat_panel(lead, study, log_path)

    first = hold_round(lead, study, panel)
    assert [finding["verdict"] for finding in first] == ["open"] * STATEMENTS
    second = hold_round(lead, study, panel[:AGREEING])
    assert [(it["verdict"], it["flag"]["warning"]) for it in second] == [("accepted", "dropouts")] * STATEMENTS


def main():
    with tempfile.TemporaryDirectory() as folder, open(f"{folder}/log", "w") as log:
        settings = {"ADMIN_EMAIL": "lead@example.com", "ADMIN_PASSWORD": PASSWORD, "SMTP": "log"}
        server = subprocess.Popen(
            [os.environ["PROGRAM"]], cwd=folder, env=os.environ | settings, stdout=log, stderr=log
        )
        try:
            play(log.name)
        finally:
            server.terminate()
            server.wait()


main()
