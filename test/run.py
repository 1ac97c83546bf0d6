#!/usr/bin/env python3
# Runs the example in README.md with the built program, over a real socket.
import pathlib

from directory import Directory, serve

directory = Directory()
directory.add("cy.young", "E1", "Cy Young")
directory.add("ada.king", "E2", "Ada King", manager="cy.young", documents=12)
run = serve(directory)

pathlib.Path("roster.csv").write_text("""\
id,given_name,family_name,manager,start,end
E1,Cy,Young,,2015-04-01,
E2,Ada,King,E1,2019-09-02,2024-12-31
E3,Ada,King,E2,2025-01-06,
""")

run("init --state handover-state")
run("plan roster.csv --state handover-state", exit_code=3)
assert directory.version == 2

report = run("sync roster.csv --state handover-state --wait 0s", exit_code=3)
assert report.endswith("""\
Ada King (E2, ada.king) left on 2024-12-31
  done     block sign-in
  done     hand over reports
  pending  transfer documents to cy.young: waiting for the directory, with 12 documents left
  pending  delete the account: waiting for the handover
Ada King (E3, ada.king2) is staying
  done     create the account
  done     allow sign-in
  done     set the name
  done     set the manager to cy.young
Steps: 10 done, 2 pending, 0 later, 0 stuck
"""), report

run("sync roster.csv --state handover-state")
assert sorted(directory.accounts) == ["ada.king2", "cy.young"]
assert directory.accounts["cy.young"]["documents"] == 12
