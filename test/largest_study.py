#!/usr/bin/env python3
"""Takes the largest study that's allowed through two rounds on the built server.

That's 100 panelists and 200 statements, with every text at its limit. In round 1, 70 agree and 30
disagree. Those 30 are replaced by others who do too, so the round has more answers than the panel
has seats, and nothing is settled. In round 2 only the 70 rate, and 12 of the newcomers abstain, so
every statement has to be accepted and flagged.
"""
from collections import Counter
from concurrent.futures import ThreadPoolExecutor

from harness import answer_all, close_round, open_round, running_server, seat, signed_in

PANELISTS, AGREEING, ABSTAINING, STATEMENTS = 100, 70, 12, 200
DISSENTING = PANELISTS - AGREEING
WIDEST = "\U00020000"  # The limits count characters, and this one takes four bytes.
NAME, NOTE, REASON = WIDEST * 100, WIDEST * 1000, WIDEST * 1000
WORDINGS = [f"{number} ".ljust(600, WIDEST) for number in range(1, STATEMENTS + 1)]


def unseat(lead, study, numbers):
    ids = {panelist["email"]: panelist["id"] for panelist in lead.timed("panel/list", id=study)}
    leavers = [ids[f"expert{i}@example.com"] for i in numbers]
    for leaver in leavers:
        lead.call("panel/remove", id=study, panelist_id=leaver)

    # One of them is put back for a moment.
    lead.timed("panel/put_back", id=study, panelist_id=leavers[0])
    lead.call("panel/remove", id=study, panelist_id=leavers[0])


def rate(study, panel, choice):
    with ThreadPoolExecutor(16) as pool:
        list(pool.map(lambda panelist: answer_all(panelist, study, choice, REASON), panel))


def check_downloads(lead, study, groups):
    results = [row[:4] + row[16:] for row in lead.download(study, "results.csv")]
    assert results == [
        [str(number), round, wording, verdict, *ending]
        for number, wording in enumerate(WORDINGS, 1)
        for round, verdict, abstained in [("1", "open", "0"), ("2", "accepted", str(ABSTAINING))]
        for ending in ([[abstained, ""], *(["", name] for name in groups)] if groups else [[abstained]])
    ]

    counts = {("1", "2"): 2 * DISSENTING, ("1", "8"): AGREEING, ("2", "8"): AGREEING}
    assert Counter(tuple(row) for row in lead.download(study, "reasons.csv")) == {
        (str(number), round, wording, rating, REASON): count
        for number, wording in enumerate(WORDINGS, 1)
        for (round, rating), count in counts.items()
    }


def play(log_path, groups):
    lead = signed_in("lead@example.com")
    criteria = {"groups": [{"id": id, "name": name} for id, name in enumerate(groups)]}
    plan = {"title": WIDEST * 150, "briefing": WIDEST * 3000, "criteria": criteria}
    study = lead.call("studies/create", new_plan=plan)
    lead.timed("statements/add", id=study, lines="\n".join(WORDINGS))
    panel = seat(lead, study, log_path, range(PANELISTS), groups, NAME)

    open_round(lead, study, NOTE)
    rate(study, panel[:AGREEING], 8)
    rate(study, panel[AGREEING:], 2)
    unseat(lead, study, range(AGREEING, PANELISTS))
    newcomers = seat(lead, study, log_path, range(PANELISTS, PANELISTS + DISSENTING), groups, NAME)
    rate(study, newcomers, 2)
    first = close_round(lead, study, finished=PANELISTS)
    tally = {"disagree": 2 * DISSENTING, "unsure": 0, "agree": AGREEING}
    assert [(it["verdict"], it["tally"]) for it in first] == [("open", tally)] * STATEMENTS

    open_round(lead, study, NOTE)
    rate(study, panel[:AGREEING], 8)
    rate(study, newcomers[:ABSTAINING], "abstain")
    second = close_round(lead, study, finished=AGREEING + ABSTAINING)
    assert [(it["verdict"], it["flag"]["warning"]) for it in second] == [("accepted", "dropouts")] * STATEMENTS
    assert [it["flag"]["groups"] for it in second] == [groups] * STATEMENTS
    if not groups:  # Those who abstained are restored with the rest.
        assert [it["flag"]["dropouts"]["last_ratings"]["disagree"] for it in second] == [2 * DISSENTING] * STATEMENTS
    figures = lead.timed("report/rounds", id=study)
    assert [(it["flagged_for_dropouts"], it["first_asked"]) for it in figures] == [
        (0, list(range(1, STATEMENTS + 1))), (STATEMENTS, [])
    ]
    check_downloads(lead, study, groups)


def main(groups):
    with running_server() as log_path:
        play(log_path, groups)


if __name__ == "__main__":
    main(groups=[])
