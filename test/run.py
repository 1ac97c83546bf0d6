#!/usr/bin/env python3
# Takes the example through plan, a sync that doesn't wait and one that does, over a real socket.
import pathlib
import shutil

from directory import example, serve

directory = example()
run = serve(directory)
shutil.copy(pathlib.Path(__file__).with_name("roster.csv"), ".")

run("init --state handover-state")
run("plan roster.csv --state handover-state", exit_code=3)
assert directory.version == 2

report = run("sync roster.csv --state handover-state --wait 0s", exit_code=3)
assert report.endswith("""\
Ada King (E2, ada.king) left on 2024-12-31
  done     block sign-in
  done     hand over reports
  pending  transfer documents to cy.young: waiting for the directory, with 12 documents left
  pending  delete the account: waiting for the handover
Ada King (E3, ada.king2) is staying
  done     create the account
  done     allow sign-in
  done     set the name
  done     set the manager to cy.young
Steps: 10 done, 2 pending, 0 later, 0 stuck
"""), report

run("sync roster.csv --state handover-state")
assert sorted(directory.accounts) == ["ada.king2", "cy.young"]
assert directory.accounts["cy.young"]["documents"] == 12
