#!/usr/bin/env python3
"""Saves a book from before there was word, and that release's replies, for test/book_before_word.py.

To make it again, delete the data/ beside this file and run this in an empty folder, with PROGRAM
set to a build of commit 1f17e9d, and PORT and URL set as for a script in test/.
"""
import json
import sys
from pathlib import Path

BOOK = Path(__file__).resolve().parent
sys.path.append(str(BOOK.parent.parent))
from built_server import call, copy_data, read_book, signed_in

# The dates are far from today, so that no stage depends on when this runs.
SCHEDULES = {
    "Mill": (("2019-01-01", "2019-02-10"), ("2019-06-01", "2019-07-11")),
    "Hall": (("2020-10-01", "2020-11-10"), ("2021-01-01", None)),
    "Court": ((None, "2021-01-15"), ("2099-04-01", None)),
    "Depot": (("2098-01-01", None), ("2099-01-01", None)),
    "Library": (("2020-03-01", "2021-02-20"), ("2020-10-01", None)),
}

with signed_in():
    holt = call("architects/add", practice={"name": "Holt"})
    for name, dates in SCHEDULES.items():
        funding, layout = ({"announced": announced, "actual": actual} for announced, actual in dates)
        schedule = {"funding": funding, "layout": layout}
        id = call("projects/add", details={"architect_id": holt, "name": name, "schedule": schedule})
        call("leads/assign", id=id, seen={"revision": 0}, assignee_id=call("account/me")["id"])
        call("history/log_call", id=id, day="2021-02-25", text="Not yet.", again="2021-03-25")
        if name in ("Hall", "Library"):
            lead = call("projects/one", id=id)["summary"]["lead"]
            call("leads/close", id=id, seen=lead, outcome="lost", debrief="Too dear.")

    (BOOK / "replies.json").write_text(json.dumps(read_book()))

copy_data(Path.cwd(), BOOK)
