#!/usr/bin/env python3
# Runs the built program with missing or invalid settings. The runtime reads them too, for the limits
# in package.stet, and mustn't end a sync before it has remembered the roster's dates.
import os
import pathlib
import subprocess

from directory import Directory, serve

ROWS = "id,given_name,family_name,manager,start,end\nE1,Cy,Young,,2015-04-01,\nE3,Di,Fox,E1,2016-01-01,2025-12-31\n"
URL = "http://127.0.0.1:1"

directory = Directory()
directory.add("cy", "E1", "Cy Young")
directory.add("di", "E3", "Di Fox", manager="cy", documents=3)
run = serve(directory)
roster = pathlib.Path("roster.csv")


def refuse(arguments, settings, complaint):
    others = {name: value for name, value in os.environ.items() if not name.startswith("DIRECTORY_")}
    result = subprocess.run([os.environ["PROGRAM"], *arguments.split()], env={**others, **settings},
                            capture_output=True, text=True, errors="replace")
    assert result.returncode == 2 and result.stdout == "" and complaint in result.stderr, (settings, result)


for number, settings in enumerate([
    {},
    {"DIRECTORY_URL": URL},
    {"DIRECTORY_TOKEN": "x"},
    *({"DIRECTORY_URL": URL, "DIRECTORY_TOKEN": token} for token in ["", "a\nb", "\udcff"]),
    *({"DIRECTORY_URL": url, "DIRECTORY_TOKEN": "x"} for url in ["", "nonsense", "ftp://x", "http://\udcff"]),
]):
    sync = f"sync roster.csv --state state{number}"
    run(f"init --state state{number}")
    roster.write_text(ROWS + "E3,Di,Fox,E1,2026-01-01,\n")
    refuse(sync, settings, "DIRECTORY_")
    roster.write_text(ROWS + "E3,Di,Fox,E1,2025-12-31,\n")
    refuse(sync, settings, "overlap")
    roster.write_text(ROWS)
    refuse(f"{sync} --confirm E3", settings, "DIRECTORY_")

    assert "the row from 2026-01-01 has gone from the roster" in run(sync, exit_code=1)
    assert directory.accounts["di"]["documents"] == 3
