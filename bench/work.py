"""Fails if the work on the hardest plots has drifted from what's recorded here.

`stet eval --cost` counts the work, and gets the same count however fast or busy the machine is.
"""
import json
import subprocess
import sys
from pathlib import Path

# Millions of units, for all of the jobs in hardest.stet that have this title.
RECORDED = {
    "reply on anything": 992,
    "verdict on anything": 38,
    "reply on cousins": 1207,
    "verdict on cousins": 96,
    "reply on in_laws": 211,
    "verdict on in_laws": 25,
    "reply on only_children": 773,
    "verdict on only_children": 2834,
    "reply on no_grandparents": 885,
    "verdict on no_grandparents": 1026,
}

# Twice the least is over the most, so any work that passes would fail if it doubled.
LEAST, MOST = 0.7, 1.35

# Each case makes the plots again, so the first line's work is taken off the others'.
report = subprocess.run(
    [
        "stet", "eval", Path(__file__).with_name("hardest.stet"), "--cost", "--json", "--for", "10m",
        "jobs = hardest_jobs()",
        "title = each(Set.of(jobs.map(job => job.title())).keys()); "
        "for job in jobs { if job.title() == title { job.run() } }; title",
    ],
    stdout=subprocess.PIPE, check=True,
)
[setup], cases = (line["cases"] for line in json.loads(report.stdout)["lines"])
assert all(case["ending"] == "finished" for case in [setup, *cases])
work = {json.loads(case["results"][-1]): (case["work"] - setup["work"]) / 1e6 for case in cases}
assert work.keys() == RECORDED.keys(), work

drifted = [title for title in work if not LEAST <= work[title] / RECORDED[title] <= MOST]
for title in drifted:
    advice = "Find the slowdown." if work[title] > RECORDED[title] else "Record the lower count."
    print(f"{title}: {work[title]:.0f} million units, where {RECORDED[title]} are recorded. {advice}")
sys.exit(bool(drifted))
