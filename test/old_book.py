#!/usr/bin/env python3
"""Opens a small book that was saved before there was word, and compares it with what was shown then.

support/old_book.zip has that release's data folder and its replies. To make it again, run this
with --record, and with PROGRAM set to a build of commit 1f17e9d.
"""
import json
import sys
import zipfile
from pathlib import Path

SUPPORT = Path(__file__).resolve().parent.parent / "support"
sys.path.append(str(SUPPORT))
from built_server import call, signed_in

# The dates are far from today, so that no stage depends on when this runs.
SCHEDULES = {
    "Mill": (("2019-01-01", "2019-02-10"), ("2019-06-01", "2019-07-11")),
    "Hall": (("2020-10-01", "2020-11-10"), ("2021-01-01", None)),
    "Court": ((None, "2021-01-15"), ("2099-04-01", None)),
    "Depot": (("2098-01-01", None), ("2099-01-01", None)),
    "Library": (("2020-03-01", "2021-02-20"), ("2020-10-01", None)),
}


def fill():
    holt = call("architects/add", practice={"name": "Holt"})
    for name, dates in SCHEDULES.items():
        funding, layout = ({"announced": announced, "actual": actual} for announced, actual in dates)
        schedule = {"funding": funding, "layout": layout}
        id = call("projects/add", details={"architect_id": holt, "name": name, "schedule": schedule})
        call("leads/assign", id=id, seen={"revision": 0}, assignee_id=call("account/me")["id"])
        call("history/log_call", id=id, day="2021-02-25", text="Not yet.", again="2021-03-25")
        if name in ("Hall", "Library"):
            lead = call("projects/one", id=id)["summary"]["lead"]
            call("leads/close", id=id, seen=lead, outcome="lost", debrief="Too dear.")


def read_book():
    projects = call("projects/list")
    return {
        "projects": {it["name"]: it for it in projects},
        "histories": {it["name"]: call("history/list", id=it["id"]) for it in projects},
        "results": {it["name"]: it for it in call("results/get", year=None)["leads"]},
    }


def record():
    with signed_in():
        fill()
        replies = read_book()

    with zipfile.ZipFile(SUPPORT / "old_book.zip", "w", zipfile.ZIP_DEFLATED) as saved:
        saved.writestr("replies.json", json.dumps(replies))
        for path in sorted(Path("data").glob("state.*")):
            saved.write(path)


def check():
    with zipfile.ZipFile(SUPPORT / "old_book.zip") as saved:
        saved.extractall()

    expected = json.loads(Path("replies.json").read_text())
    for project in expected["projects"].values():
        project["word"] = {}
        project["forecast"]["opens"]["is_guess"] = project["forecast"]["closes"]["is_guess"] = False

    # Only the library's layout was expected before its funding.
    expected["projects"]["Library"]["forecast"]["stage"] = "needs_date"
    expected["results"]["Library"]["approach"] = "in_window"
    with signed_in():
        found = read_book()
        assert found == expected, found
        assert call("search/find", phrase="not yet")["total"] == len(SCHEDULES)
        assert [it["name"] for it in call("search/find", phrase="dear")["hits"]] == ["Hall", "Library"]

        library = found["projects"]["Library"]
        seen, report = {"dates": library["schedule"]["layout"]}, {"revised": "2099-09-01"}
        call("latest_word/record", id=library["id"], kind="layout", seen=seen, report=report)

    with signed_in():
        assert read_book()["projects"]["Library"]["forecast"]["stage"] == "open"


record() if "--record" in sys.argv else check()
