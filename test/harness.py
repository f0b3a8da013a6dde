"""What the scripts share: the built server, a client for it, and the steps of a study."""
import csv
import http.client
import io
import json
import os
import re
import subprocess
import tempfile
import time
import uuid
from contextlib import contextmanager

PORT = int(os.environ["PORT"])
PASSWORD = "a-long-password"


class Client:
    def __init__(self):
        self.cookie = ""

    def call(self, name, **arguments):
        connection = http.client.HTTPConnection("127.0.0.1", PORT, timeout=60)
        connection.request("POST", f"/_calls/{name}", json.dumps(arguments), {
            "Content-Type": "application/json",
            "Cookie": self.cookie,
            "Idempotency-Key": str(uuid.uuid4()),
        })
        reply = connection.getresponse()
        body = reply.read()
        connection.close()
        assert reply.status == 200, (name, reply.status, body)
        self.cookie = reply.getheader("Set-Cookie", self.cookie).split(";")[0]
        return json.loads(body)

    def timed(self, name, **arguments):
        began = time.monotonic()
        result = self.call(name, **arguments)
        print(f"{name}: {time.monotonic() - began:.2f} s")
        return result

    def download(self, study, name):
        """Yields a spreadsheet's rows, after its headings."""
        connection = http.client.HTTPConnection("127.0.0.1", PORT, timeout=60)
        connection.request("GET", f"/downloads/{study}/{name}", headers={"Cookie": self.cookie})
        reply = connection.getresponse()
        assert reply.status == 200, (name, reply.status, reply.read())
        rows = csv.reader(io.TextIOWrapper(reply, encoding="utf-8-sig", newline=""))
        assert next(rows)[0] == "statement"
        yield from rows
        connection.close()


def signed_in(email):
    client = Client()
    client.call("account/sign_in", email=email, password=PASSWORD)
    return client


def wait_for(find):
    deadline = time.monotonic() + 60
    while not (found := find()):
        assert time.monotonic() < deadline, "the server didn't get that far"
        time.sleep(0.2)
    return found


def is_listening():
    try:
        http.client.HTTPConnection("127.0.0.1", PORT).connect()
        return True
    except OSError:
        return False


@contextmanager
def running_server():
    """Yields the path of its log, which has the mail."""
    with tempfile.TemporaryDirectory() as folder, open(f"{folder}/log", "w") as log:
        settings = {"ADMIN_EMAIL": "lead@example.com", "ADMIN_PASSWORD": PASSWORD, "SMTP": "log"}
        server = subprocess.Popen(
            [os.environ["PROGRAM"]], cwd=folder, env=os.environ | settings, stdout=log, stderr=log
        )
        try:
            wait_for(is_listening)
            yield log.name
        finally:
            server.terminate()
            server.wait()


def mailed_codes(log_path, count):
    with open(log_path) as log:
        codes = list(dict.fromkeys(re.findall(r"/reset#([\w.-]+)", log.read())))
    return codes if len(codes) == count else None


def seat(lead, study, log_path, numbers, groups=(), name="Expert"):
    """Seats the experts who have these numbers, which follow on from the last that were seated.

    They're dealt out evenly among any groups.
    """
    emails = [f"expert{i}@example.com" for i in numbers]
    lines = [f"{name} {it}" for it in emails]
    ids = range(len(groups)) or [None]
    for at, group in enumerate(ids):
        lead.timed("panel/invite", id=study, lines="\n".join(lines[at::len(ids)]), group=group)
    for code in wait_for(lambda: mailed_codes(log_path, numbers.stop))[numbers.start:]:
        Client().call("reset/set_password", code=code, password=PASSWORD)
    return [signed_in(email) for email in emails]


def answer_all(panelist, study, choice, reason):
    for entry in panelist.call("answers/sheet", id=study)["entries"]:
        change = {"was": None, "now": {"choice": str(choice), "reason": reason}}
        panelist.call("answers/save", id=study, question=entry["question"], change=change)


def open_round(lead, study, note=""):
    agenda = lead.call("rounds/next", id=study)["agenda"]
    lead.timed("rounds/open", id=study, seen=agenda, note=note)


def close_round(lead, study, finished):
    progress = lead.timed("closing/progress", id=study)
    assert progress["finished"] == finished
    lead.timed("closing/close", id=study, round=progress["round"])
    return [standing["finding"] for standing in lead.timed("results/standings", id=study)]
