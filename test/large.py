#!/usr/bin/env python3
# Hires a large company in which everyone has the same name, and then closes a third of its accounts.
# Last come two exports with other ids, for which nothing may change.
import os
import time

from directory import Directory, serve

PEOPLE = int(os.environ.get("PEOPLE", 10_000))


def manager(number):
    return (number - 1) // 5


def leaves(number):
    return number % 3 == 1


def sync(has_left):
    with open("roster.csv", "w") as roster:
        roster.write("id,given_name,family_name,manager,start,end\nE0,Sam,Lee,,2020-01-01,\n")
        for number in range(1, PEOPLE):
            end = "2021-01-01" if has_left(number) else ""
            roster.write(f"E{number},Sam,Lee,E{manager(number)},2020-01-01,{end}\n")
    started = time.monotonic()
    run("sync roster.csv --state state")
    print(f"synced {PEOPLE} people in {time.monotonic() - started:.1f}s")


directory = Directory()
run = serve(directory)
run("init --state state")

sync(lambda _: False)
assert len(directory.accounts) == PEOPLE
for username in directory.accounts:
    directory.update(username, documents=1)

sync(leaves)
expected = {}
for number in range(PEOPLE):
    while leaves(number):
        number = manager(number)
    expected[f"E{number}"] = expected.get(f"E{number}", 0) + 1
assert {account["employee_id"]: account["documents"] for account in directory.accounts.values()} == expected

# Everyone who is left has vanished, and every newcomer has many accounts that may be theirs.
vanished = len(directory.accounts)
for number in range(PEOPLE):
    directory.add(f"old{number}", None, "SAM LEE")
with open("roster.csv", "w", encoding="utf-8") as roster:
    roster.write("id,given_name,family_name,manager,start,end\n")
    for number in range(PEOPLE):
        roster.write(f"N{number}\u00a0,Sam,Lee\u00a0,,2020-01-01,\u00a0\n")
version, started = directory.version, time.monotonic()
report = run("sync roster.csv --state state", exit_code=1)
print(f"held up {PEOPLE} people in {time.monotonic() - started:.1f}s")
assert directory.version == version
assert report.count("has gone from the roster") == vanished
assert report.count("old0 has no employee id") == PEOPLE

# Now all of those have left, and each account with no id may be any of theirs.
with open("roster.csv", "w") as roster:
    roster.write("id,given_name,family_name,manager,start,end\n")
    for number in range(PEOPLE):
        roster.write(f"N{number},Sam,Lee,,2020-01-01,2021-01-01\n")
started = time.monotonic()
report = run("sync roster.csv --state state", exit_code=1)
print(f"flagged {PEOPLE} accounts in {time.monotonic() - started:.1f}s")
assert directory.version == version
assert report.count("may belong to Sam Lee (N0)") == PEOPLE
