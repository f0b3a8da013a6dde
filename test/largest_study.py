#!/usr/bin/env python3
"""Takes the largest study that's allowed through two rounds on the built server.

That's 100 panelists and 200 statements, with every text at its limit. In round 1, 70 agree and 30
disagree. Those 30 are replaced by others who do too, so the round has more answers than the panel
has seats, and nothing is settled. In round 2 only the 70 rate, and 12 of the newcomers abstain, so
every statement has to be accepted and flagged.
"""
import csv
import http.client
import io
import json
import os
import re
import subprocess
import tempfile
import time
import uuid
from collections import Counter
from concurrent.futures import ThreadPoolExecutor
from contextlib import contextmanager

PORT = int(os.environ["PORT"])
PASSWORD = "a-long-password"
PANELISTS, AGREEING, ABSTAINING, STATEMENTS = 100, 70, 12, 200
DISSENTING = PANELISTS - AGREEING
WIDEST = "\U00020000"  # The limits count characters, and this one takes four bytes.
REASON = WIDEST * 1000
WORDINGS = [f"{number} ".ljust(600, WIDEST) for number in range(1, STATEMENTS + 1)]


class Client:
    def __init__(self):
        self.cookie = ""

    def call(self, name, **arguments):
        connection = http.client.HTTPConnection("127.0.0.1", PORT, timeout=60)
        connection.request("POST", f"/_calls/{name}", json.dumps(arguments), {
            "Content-Type": "application/json",
            "Cookie": self.cookie,
            "Idempotency-Key": str(uuid.uuid4()),
        })
        reply = connection.getresponse()
        body = reply.read()
        connection.close()
        assert reply.status == 200, (name, reply.status, body)
        self.cookie = reply.getheader("Set-Cookie", self.cookie).split(";")[0]
        return json.loads(body)

    def timed(self, name, **arguments):
        began = time.monotonic()
        result = self.call(name, **arguments)
        print(f"{name}: {time.monotonic() - began:.2f} s")
        return result

    def download(self, study, name):
        """Yields a spreadsheet's rows, after its headings."""
        connection = http.client.HTTPConnection("127.0.0.1", PORT, timeout=60)
        connection.request("GET", f"/downloads/{study}/{name}", headers={"Cookie": self.cookie})
        reply = connection.getresponse()
        assert reply.status == 200, (name, reply.status, reply.read())
        rows = csv.reader(io.TextIOWrapper(reply, encoding="utf-8-sig", newline=""))
        assert next(rows)[0] == "statement"
        yield from rows
        connection.close()


def signed_in(email):
    client = Client()
    client.call("account/sign_in", email=email, password=PASSWORD)
    return client


def wait_for(find):
    deadline = time.monotonic() + 60
    while not (found := find()):
        assert time.monotonic() < deadline, "the server didn't get that far"
        time.sleep(0.2)
    return found


def is_listening():
    try:
        http.client.HTTPConnection("127.0.0.1", PORT).connect()
        return True
    except OSError:
        return False


def mailed_codes(log_path, count):
    with open(log_path) as log:
        codes = list(dict.fromkeys(re.findall(r"/reset#([\w.-]+)", log.read())))
    return codes if len(codes) == count else None


def seat(lead, study, log_path, numbers, groups):
    """Seats the experts who have these numbers, which follow on from the last that were seated.

    They're dealt out evenly among any groups.
    """
    emails = [f"expert{i}@example.com" for i in numbers]
    lines = [f"{WIDEST * 100} {it}" for it in emails]
    ids = range(len(groups)) or [None]
    for at, group in enumerate(ids):
        lead.timed("panel/invite", id=study, lines="\n".join(lines[at::len(ids)]), group=group)
    for code in wait_for(lambda: mailed_codes(log_path, numbers.stop))[numbers.start:]:
        Client().call("reset/set_password", code=code, password=PASSWORD)
    return [signed_in(email) for email in emails]


def unseat(lead, study, numbers):
    ids = {panelist["email"]: panelist["id"] for panelist in lead.timed("panel/list", id=study)}
    leavers = [ids[f"expert{i}@example.com"] for i in numbers]
    for leaver in leavers:
        lead.call("panel/remove", id=study, panelist_id=leaver)

    # One of them is put back for a moment.
    lead.timed("panel/put_back", id=study, panelist_id=leavers[0])
    lead.call("panel/remove", id=study, panelist_id=leavers[0])


def answer_all(panelist, study, choice, reason=REASON):
    for entry in panelist.call("answers/sheet", id=study)["entries"]:
        change = {"was": None, "now": {"choice": str(choice), "reason": reason}}
        panelist.call("answers/save", id=study, question=entry["question"], change=change)


def rate(study, panel, choice):
    with ThreadPoolExecutor(16) as pool:
        list(pool.map(lambda panelist: answer_all(panelist, study, choice), panel))


def open_round(lead, study):
    agenda = lead.call("rounds/next", id=study)["agenda"]
    lead.timed("rounds/open", id=study, seen=agenda, note=WIDEST * 1000)


def close_round(lead, study, finished):
    progress = lead.timed("closing/progress", id=study)
    assert progress["finished"] == finished
    lead.timed("closing/close", id=study, round=progress["round"])
    return [standing["finding"] for standing in lead.timed("results/standings", id=study)]


def check_downloads(lead, study, groups):
    results = [row[:4] + row[16:] for row in lead.download(study, "results.csv")]
    assert results == [
        [str(number), round, wording, verdict, *ending]
        for number, wording in enumerate(WORDINGS, 1)
        for round, verdict, abstained in [("1", "open", "0"), ("2", "accepted", str(ABSTAINING))]
        for ending in ([[abstained, ""], *(["", name] for name in groups)] if groups else [[abstained]])
    ]

    counts = {("1", "2"): 2 * DISSENTING, ("1", "8"): AGREEING, ("2", "8"): AGREEING}
    assert Counter(tuple(row) for row in lead.download(study, "reasons.csv")) == {
        (str(number), round, wording, rating, REASON): count
        for number, wording in enumerate(WORDINGS, 1)
        for (round, rating), count in counts.items()
    }


def play(log_path, groups):
    lead = signed_in("lead@example.com")
    criteria = {"groups": [{"id": id, "name": name} for id, name in enumerate(groups)]}
    plan = {"title": WIDEST * 150, "briefing": WIDEST * 3000, "criteria": criteria}
    study = lead.call("studies/create", new_plan=plan)
    lead.timed("statements/add", id=study, lines="\n".join(WORDINGS))
    panel = seat(lead, study, log_path, range(PANELISTS), groups)

    open_round(lead, study)
    rate(study, panel[:AGREEING], 8)
    rate(study, panel[AGREEING:], 2)
    unseat(lead, study, range(AGREEING, PANELISTS))
    newcomers = seat(lead, study, log_path, range(PANELISTS, PANELISTS + DISSENTING), groups)
    rate(study, newcomers, 2)
    first = close_round(lead, study, finished=PANELISTS)
    tally = {"disagree": 2 * DISSENTING, "unsure": 0, "agree": AGREEING}
    assert [(it["verdict"], it["tally"]) for it in first] == [("open", tally)] * STATEMENTS

    open_round(lead, study)
    rate(study, panel[:AGREEING], 8)
    rate(study, newcomers[:ABSTAINING], "abstain")
    second = close_round(lead, study, finished=AGREEING + ABSTAINING)
    assert [(it["verdict"], it["flag"]["warning"]) for it in second] == [("accepted", "dropouts")] * STATEMENTS
    assert [it["flag"]["groups"] for it in second] == [groups] * STATEMENTS
    if not groups:  # Those who abstained are restored with the rest.
        assert [it["flag"]["dropouts"]["last_ratings"]["disagree"] for it in second] == [2 * DISSENTING] * STATEMENTS
    figures = lead.timed("report/rounds", id=study)
    assert [(it["flagged_for_dropouts"], it["first_asked"]) for it in figures] == [
        (0, list(range(1, STATEMENTS + 1))), (STATEMENTS, [])
    ]
    check_downloads(lead, study, groups)


@contextmanager
def running_server():
    """Yields the path of its log, which has the mail."""
    with tempfile.TemporaryDirectory() as folder, open(f"{folder}/log", "w") as log:
        settings = {"ADMIN_EMAIL": "lead@example.com", "ADMIN_PASSWORD": PASSWORD, "SMTP": "log"}
        server = subprocess.Popen(
            [os.environ["PROGRAM"]], cwd=folder, env=os.environ | settings, stdout=log, stderr=log
        )
        try:
            wait_for(is_listening)
            yield log.name
        finally:
            server.terminate()
            server.wait()


def main(groups):
    with running_server() as log_path:
        play(log_path, groups)


if __name__ == "__main__":
    main(groups=[])
