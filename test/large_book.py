#!/usr/bin/env python3
"""Fills the built server with far more than a firm would record, and reads each long list back."""
import sys
import time
import urllib.error
from concurrent.futures import ThreadPoolExecutor
from pathlib import Path

sys.path.append(str(Path(__file__).resolve().parent.parent / "support"))
from built_server import call, signed_in

ARCHITECTS = 300
PROJECTS_EACH = 10
CALLS = 1000


def add_architect_with_projects(number):
    architect_id = call("architects/add", practice={"name": f"Architect {number}"})
    for day in range(1, PROJECTS_EACH + 1):
        schedule = {
            "funding": {"announced": "2020-01-01", "actual": f"2020-01-{day:02}"},
            "layout": {"announced": "2099-01-01"},
        }
        details = {"architect_id": architect_id, "name": f"Project {day}", "schedule": schedule}
        call("projects/add", details=details)


def timed(name, **arguments):
    start = time.monotonic()
    result = call(name, **arguments)
    print(f"{name}: {time.monotonic() - start:.3f} s")
    return result


def check_large_book():
    with ThreadPoolExecutor(8) as pool:
        list(pool.map(add_architect_with_projects, range(ARCHITECTS)))

    assert len(timed("architects/list")) == ARCHITECTS
    assert len(timed("projects/list")) == ARCHITECTS * PROJECTS_EACH
    leads = timed("call_list/get")["leads"]
    assert len(leads) == ARCHITECTS * PROJECTS_EACH

    # Each architect's delays run from 0 to 9 days, so their median of 4.5 is rounded down to 4.
    assert {lead["forecast"]["closes"]["day"] for lead in leads} == {"2099-01-05"}
    check_long_history(leads[0]["id"])
    check_word(leads[0]["id"])
    check_search([lead["id"] for lead in leads])
    check_names(leads[0]["id"])


def check_long_history(project_id):
    def log_call(_):
        call("history/log_call", id=project_id, day="2020-02-10", text="x" * 2000, again=None)

    with ThreadPoolExecutor(8) as pool:
        list(pool.map(log_call, range(CALLS)))

    entries = timed("history/list", id=project_id)
    assert len(entries) == CALLS + 1
    call_id = entries[CALLS // 2]["id"]
    timed("history/correct_call", id=project_id, call_id=call_id, seen="2020-02-10", day="2020-02-05")
    outreach = call("projects/one", id=project_id)["summary"]["outreach"]
    assert (outreach["first"], outreach["last"]) == ("2020-02-05", "2020-02-10")


def check_word(project_id):
    def summary():
        return call("projects/one", id=project_id)["summary"]

    def seen():
        project = summary()
        return {"dates": project["schedule"]["layout"], "word": project["word"].get("layout")}

    report = {"revised": "2100-12-31"}
    timed("latest_word/record", id=project_id, kind="layout", seen=seen(), report=report)
    assert summary()["forecast"]["closes"]["day"] == "2100-12-31"
    word = {"layout": {"revised": "2098-01-01"}, "seen_layout": seen()}
    timed("history/log_call", id=project_id, day="2020-02-11", text="x" * 2000, again=None, **word)
    assert summary()["forecast"]["closes"]["day"] == "2098-01-05"
    timed("latest_word/withdraw", id=project_id, kind="layout", seen=seen())
    assert summary()["forecast"]["closes"]["day"] == "2099-01-05"


def check_search(project_ids):
    """Every project gets a note of the greatest length, with the longest phrase at its end."""
    phrase = "Plant room " * 9 + "É"
    text = ("Größe " * 400)[: 2000 - len(phrase)] + phrase
    with ThreadPoolExecutor(8) as pool:
        list(pool.map(lambda id: call("history/add_note", id=id, text=text), project_ids))

    found = timed("search/find", phrase=phrase.lower())
    assert found["total"] == len(project_ids)
    assert [hit["newest"]["text"] for hit in found["hits"]] == [text] * 20

    # Only the long history has these calls, and the one that came with word is the latest.
    [hit] = timed("search/find", phrase="X" * 100)["hits"]
    assert (hit["id"], hit["count"], hit["newest"]["day"]) == (project_ids[0], CALLS + 1, "2020-02-11")
    assert timed("search/find", phrase="x" * 99 + "y") == {"total": 0, "hits": []}


def check_taken(name, **arguments):
    try:
        call(name, **arguments)
    except urllib.error.HTTPError as refusal:
        assert "is already in the book" in refusal.read().decode()
    else:
        raise AssertionError(f"{name} made a twin")


def check_names(project_id):
    """Both names are of the greatest length, and they only differ in case and in what can't be seen."""
    name, twin = "É\u200b" * 50, "\u00a0é" * 50
    architect_id = timed("architects/add", practice={"name": name})
    check_taken("architects/add", practice={"name": twin})
    was = call("projects/one", id=project_id)["details"]
    other = call("architects/one", id=was["architect_id"])["practice"]
    renaming = {"was": other, "now": {**other, "name": twin}}
    check_taken("architects/update", id=was["architect_id"], change=renaming)

    moved = {**was, "architect_id": architect_id, "name": name}
    timed("projects/update", id=project_id, change={"was": was, "now": moved})
    check_taken("projects/add", details={**moved, "name": twin})


with signed_in():
    check_large_book()
