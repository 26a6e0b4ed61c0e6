#!/usr/bin/env python3
"""Saves a book with names that today's release refuses, for src/twins.tests.

To make it again, delete the data/ beside this file and run this in an empty folder, with PROGRAM
set to a build of commit bb28689, and PORT and URL set as for a script in test/.
"""
import sys
from pathlib import Path

BOOK = Path(__file__).resolve().parent
sys.path.append(str(BOOK.parent.parent))
from built_server import call, copy_data, signed_in

BLANK = "\u200b"

# Each project has its funding's announced and actual dates, and its layout's announced date.
ARCHITECTS = {
    "Holt & Co": {
        "Town Hall": ("2026-06-01", "2026-08-30", "2027-04-01"),
        "Town\u00a0Hall": ("2027-05-01", None, "2027-08-01"),
    },
    "Holt  & Co": {"Mill": ("2027-04-01", None, "2027-09-01")},
    "Vega": {},
    BLANK: {BLANK: ("2027-06-01", None, "2027-12-01")},
}

# A scene can't check a real password's hash, so it adds its own partner beside this one.
with signed_in("founder@example.com"):
    call("account/rename", change={"was": "Partner", "now": BLANK})
    for architect, projects in ARCHITECTS.items():
        architect_id = call("architects/add", practice={"name": architect})
        for name, (announced, actual, layout) in projects.items():
            funding = {"announced": announced, "actual": actual}
            schedule = {"funding": funding, "layout": {"announced": layout}}
            details = {"architect_id": architect_id, "name": name, "schedule": schedule}
            call("projects/add", details=details)

copy_data(Path.cwd(), BOOK)
