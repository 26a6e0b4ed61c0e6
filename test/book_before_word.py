#!/usr/bin/env python3
"""Opens a small book that was saved before there was word, and compares it with what was shown then."""
import json
import sys
from pathlib import Path

SUPPORT = Path(__file__).resolve().parent.parent / "support"
sys.path.append(str(SUPPORT))
from built_server import call, copy_data, read_book, signed_in

BOOK = SUPPORT / "older_books" / "before_word"

expected = json.loads((BOOK / "replies.json").read_text())
for project in expected["projects"].values():
    project["word"] = {}
    project["forecast"]["opens"]["is_guess"] = project["forecast"]["closes"]["is_guess"] = False

# Only the library's layout was expected before its funding.
expected["projects"]["Library"]["forecast"]["stage"] = "needs_date"
expected["results"]["Library"]["approach"] = "in_window"

copy_data(BOOK, Path.cwd())
with signed_in():
    found = read_book()
    assert found == expected, found
    assert call("search/find", phrase="not yet")["total"] == len(expected["projects"])
    assert [it["name"] for it in call("search/find", phrase="dear")["hits"]] == ["Hall", "Library"]

    library = found["projects"]["Library"]
    seen, report = {"dates": library["schedule"]["layout"]}, {"revised": "2099-09-01"}
    call("latest_word/record", id=library["id"], kind="layout", seen=seen, report=report)

with signed_in():
    assert read_book()["projects"]["Library"]["forecast"]["stage"] == "open"
