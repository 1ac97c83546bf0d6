#!/usr/bin/env python3
# Hires a large company of namesakes, in groups of four. In each, the first prefers no username, the
# next two prefer the same one, and the last prefers an invalid one.
import os
import time

from directory import Directory, serve

GROUPS = int(os.environ.get("PEOPLE", 10_000)) // 4

directory = Directory()
run = serve(directory)
run("init --state state")

with open("roster.csv", "w") as roster:
    roster.write("id,given_name,family_name,manager,start,end,preferred_username\n")
    for group in range(GROUPS):
        wanted = f"Sam.Lee{group + 2}"
        for kind, field in zip("ABCD", ["", wanted, wanted, f"sam {group}"]):
            roster.write(f"{kind}{group},Sam,Lee,,2020-01-01,,{field}\n")

for command in ["plan", "sync"]:
    started = time.monotonic()
    report = run(f"{command} roster.csv --state state", exit_code=1)
    print(f"{command} for {4 * GROUPS} people took {time.monotonic() - started:.1f}s")
    assert report.count("is already taken") == report.count("isn't a valid username") == GROUPS

expected = {"sam.lee": "A0"}
expected.update({f"sam.lee{group + 2}": f"B{group}" for group in range(GROUPS)})
expected.update({f"sam.lee{GROUPS + group + 1}": f"A{group}" for group in range(1, GROUPS)})
assert {username: account["employee_id"] for username, account in directory.accounts.items()} == expected
