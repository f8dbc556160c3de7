#!/usr/bin/env python3
# Checks that the built server gives a month's savings when it has five years of nightly sleeps,
# whichever month it is, and also while many are asking. The data takes 300 MB of disk.
#
#     stet build && stet build slow/seed/main.stet -o tmp/seed
#     PROGRAM=$PWD/tmp/main SEED=$PWD/tmp/seed PORT=8091 python3 slow/savings.py
import calendar
import os
import subprocess
import sys
import tempfile
import time
from concurrent.futures import ThreadPoolExecutor

sys.path.insert(0, os.path.join(os.path.dirname(__file__), "..", "test"))
from server import call, log_in, running


def check_month(admin, project, year, month):
    """Returns the seconds that the answer took."""
    days = calendar.monthrange(year, month)[1]
    began = time.monotonic()
    savings = call(admin, "GET", f"/savings?from={year}-{month:02}-01&to={year}-{month:02}-{days}")
    hours = 2000 * 10 * days if 2027 <= year <= 2031 else 0
    projects = [{"project": project, "hours_asleep": hours, "avoided_cost": hours}] if hours else []
    assert savings == {"projects": projects, "total": hours}, (year, month, savings)
    return time.monotonic() - began


def check_project(project, folder):
    subprocess.run([os.environ["SEED"], project], cwd=folder, stderr=subprocess.DEVNULL, check=True)
    with running(folder):
        admin = log_in()
        print(f"March 2027: {check_month(admin, project, 2027, 3):.2f}s", flush=True)

        months = [(year, month) for year in range(2026, 2033) for month in range(1, 13)]
        with ThreadPoolExecutor(16) as pool:
            slowest = max(pool.map(lambda it: check_month(admin, project, *it), months))
        print(f"the slowest of all months, 16 at a time: {slowest:.2f}s", flush=True)


# Each sleep takes more memory if its project has a long name.
for project in ["churn", "customer-churn-forecasting-models"]:
    with tempfile.TemporaryDirectory() as folder:
        check_project(project, folder)
