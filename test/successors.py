#!/usr/bin/env python3
# Plans for a large company that's one long line of managers, in which every other person has left
# and names the one above. Then the one at the top names the one at the bottom, making one circle.
import os
import time

from directory import Directory, serve

PEOPLE = int(os.environ.get("PEOPLE", 20_000)) // 2 * 2

directory = Directory()
for number in range(PEOPLE):
    directory.add(f"u{number}", f"E{number}", "Sam Lee", f"u{number - 1}" if number else None, documents=1)
run = serve(directory)
run("init --state state")


def plan(named_by_top):
    with open("roster.csv", "w") as roster:
        roster.write("id,given_name,family_name,manager,start,end,successor\n")
        roster.write(f"E0,Sam,Lee,,2020-01-01,2021-01-01,{named_by_top}\n")
        for number in range(1, PEOPLE):
            above = f"E{number - 1}"
            ending = "," if number % 2 else f"2021-01-01,{above}"
            roster.write(f"E{number},Sam,Lee,{above},2020-01-01,{ending}\n")
    started = time.monotonic()
    report = run("plan roster.csv --state state", exit_code=1)
    print(f"planned for {PEOPLE} people in {time.monotonic() - started:.1f}s")
    return report


report = plan("nobody")
assert report.count("nobody isn't on the roster") == 2 and "circle" not in report
assert report.count("pending  set the manager to u") == PEOPLE // 2 - 1

report = plan(f"E{PEOPLE - 1}")
assert report.count("would make a circle") == PEOPLE // 2
assert report.count("pending  transfer documents to u") == PEOPLE // 2
