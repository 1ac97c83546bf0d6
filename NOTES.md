# Notes

## Open questions
1. **Should documents go past someone whose renewal is lost before their last day?** They do, since a row only counts as lost once its person seems to have left. Until then they look like anyone who has resigned, and are passed over. Counting it earlier would prevent that, but each renewal that HR withdraws would then hold up transfers until it's confirmed.

## Rules that must always hold
1. An account is never deleted until its transfer is confirmed and it owns exactly zero documents.
2. Whatever the roster names, nothing is handed to someone who is leaving, has left or hasn't started.
3. A username is never given to a second person, even after its account is gone.
4. A leaver's documents and reports go to their successor, however that person's employment is split into rows. Documents go to nobody else, and never to a manager in place of a named person who is staying, is waited for or isn't on the roster.
5. By today's roster, nobody who still works here is locked out or loses their account, and nobody who has left can sign in after a run.
6. A run that fails or is killed can be run again. No such run, changed preference or single rename of an account that a `sync` has seen gives a second account to someone who isn't confirmed.
7. A step is listed as done only if the directory showed it done.
8. No closing is listed for an account that the roster says will be kept.
9. While someone's row is lost, no transfer is started from their accounts or past them, and their accounts aren't deleted, however many runs there are, and whichever of them fail.
10. No `sync` exits 0 while someone who has vanished from the roster can sign in, or an account with no employee id that looks like a leaver's can, unless that person is confirmed.
11. Unless they're confirmed, nobody is given an account while one with no employee id looks like theirs.
12. By today's roster, no handover makes anyone who works here their own manager, directly or through others.
13. No account is renamed or replaced because of a preferred username.
14. An invalid preferred username is never sent to the directory.

## Other rules
- Someone who works here today is staying if their unbroken employment has no end. Otherwise they leave on its last day, however far off, and are never a successor. They do get the reports that the roster itself gives them, since that is HR's choice and not a handover.
- A person's name, their preferred username, their manager and whom they name as successor come from the row that covers today, or else their next row, or else their last. Naming yourself is naming nobody.
- Next in line after someone is the person they name, or else their manager. Their successor is the first along that line who is staying, or who is waited for.
- Someone is waited for if the line reaches them by name, they don't work here today, and their next unbroken employment has no end. That holds even if the line has passed them as a manager, or began with them. The steps that need them are pending, even for a report whose account is already under theirs.
- Someone who succeeds their own manager reports to nobody if that manager has no manager. Otherwise their manager is worked out as if the roster named no successors.
- If the managers worked out for those who work here today form a circle, "set the manager" is stuck for each on it who'd get another than their `manager` field gives. That comes ahead of any waiting, and holds even if the account already has that manager. It holds up no transfer.
- A `later` closing names today's successor, even one who is waited for, or says why there's none. A `later` block names nobody.
- A rehire is known by the roster's id alone, and never by name. Someone who comes back under a new id is a newcomer. One who had several accounts, and prefers no username, gets the one that was seen last.
- Someone is marked "(rehired)" after a break on the roster, or if their last confirmed handover was for a day before their row starts. A renewal alone marks nobody.
- Nobody's account is closed if their return is on the roster. It's blocked during the break, and kept with its documents. Until then, its `later` step is "block sign-in".
- Someone has vanished if a `sync` has seen a row of theirs, and today's roster has none. They aren't blocked or closed, and "block sign-in" is stuck for each account with their employee id that can sign in. Someone who loses only some rows is judged by the rest.
- A row is lost if someone has left by today's roster, and a `sync` has seen a row of theirs that starts after their last day. They're blocked, their reports move and they're no successor. Their transfer is stuck, ahead of any other reason, or their deletion if a transfer is already running or done. A lost row cancels no transfer.
- While a leaver's line passes over someone whose row is lost, by name or as a manager, the leaver's transfer is stuck, naming the first such person, even one who has no account. Only the leaver's own lost row comes ahead of that reason. Reports still move, and a transfer that's already running or confirmed still leads to the deletion.
- A `sync` remembers the roster's dates even if it can't read the directory, or `DIRECTORY_URL` or `DIRECTORY_TOKEN` is missing or invalid, and exits with 2.
- `--confirm` forgets the date that earlier rosters gave someone, and today's is remembered in its place. It also forgets any try at creating their account. `plan`, or a `sync` that exits with 2, forgets nothing for later runs. That no account looks like theirs holds for one run only. An unknown id changes nothing.
- An account is created on its owner's first day. One that exists earlier is blocked until then.
- An account with no employee id, or an empty one, looks like someone's if it has their full name, or the username that their name gives before any number. So `cy.young` looks like Cy Young's, and `cy.young2` only does by its name. Case is ignored, even between Turkish İ and i or I and ı, and so are spaces around a name, but accents count. While there's one, creating their account is stuck, naming the first by username, and no username is invented for them.
- While such an account can sign in, and looks like that of someone whose rows have all ended, its "block sign-in" is stuck. That names the first such person on the roster who isn't confirmed, even one who has another account. It isn't blocked, since it may be a namesake's.
- A preferred username is only looked at when an account is due to be created, and is then used with A to Z in lower case, even for a rehire or after a refused creation. If it's invalid or taken, creating the account is stuck, unless an account that looks like theirs already holds it up. No username is invented meanwhile, and their heading shows the one that they had before, if any.
- A preferred username is taken if it has ever been seen or reserved for anyone else, in any case, even if their account was never made. Of newcomers who prefer the same one in a run, the first on the roster gets it. Preferred usernames are reserved before any is invented.
- While a try at creating someone's account may have worked, creating one under another username is stuck, after any other reason. The new username is still reserved, and shown in their heading. The try is settled once a `sync` sees an account with their id, or with just that username.
- A try may have worked unless each of its calls was never sent or was clearly refused, which is a 4xx other than 408 or 499, or a 503 or 507 with `Retry-After`. After a kill, any creation in the round that was under way may have worked.
- If a preferred username's account was never seen, and the field is then emptied, the person's username is the one that they would have had without it.
- An invented username is `given.family` in lower-case ASCII letters, followed by 2, 3 and so on if it has ever been used, in any case. Accents are dropped, and some letters are spelled out, such as ß as `ss`, Ə as `a` and Ħ as `h`. A name with no Latin letters gives `user`. It doesn't change when the name does.
- A username that was seen with no employee id, or with two, is never given to anyone. Nor is one whose account was gone when it was first seen, as someone's manager or a transfer's recipient.
- Spaces, tabs and no-break spaces (U+00A0) are dropped around each field of the roster, and each column's name. Those inside a field are kept.
- One invalid row refuses the whole roster: no id, no name, an end before the start, or one person's rows overlapping. So does a heading that differs from `successor` or `preferred_username` only in case. A manager or a named successor who isn't on the roster only makes the steps that need them stuck.
- A run that can't go on blocks nobody first, whether that's for an invalid row, an account that can't be decoded or a full disk.
- Someone with no manager on the roster, or who is their own, has none in the directory.
- Reports stay with a manager through that manager's last day. While a manager is yet to start or return, their reports on the roster go to that manager's successor.
- A leaver with no successor is blocked and kept. A line that reaches a named id which isn't on the roster ends there, with no successor.
- A successor who can't sign in is waited for, and not passed over, for reports as well as documents. A manager whom the roster names gets their reports either way.
- An account that isn't on the roster is only changed to move it from a manager who has left, or to cancel this command's transfer from it.
- Reports are moved from a leaver even after the leaver's account is gone, if the ledger has its username as theirs alone.
- A running transfer is canceled if its owner is no longer a leaver, its recipient is no longer their successor, or their successor is yet to start. Documents that have already moved stay moved, and a confirmed transfer stands. An administrator's transfer is never canceled.
- An account is kept while another reports to it, or a transfer into it is running. The accounts are listed again after each wait for a transfer, and a run that can't list them stops early.
- An account goes missing if it gets a 404, or if a `sync` has seen it and a list lacks it or shows it with another id. It's only taken to be gone once a later list lacks it too, even after this command's own deletion. So the accounts are listed again before anything more is planned, by `plan` as well. A `sync` stops early if that fails, or if three lists in a row each lack yet another account.
- A wait ends as soon as a poll shows any change to a leaver's account but its count of documents, and the run then acts on it.
- An account with no documents still needs a confirmed transfer. A transfer that fails or leaves documents behind is started again.
- Each step is tried up to three times in a run, and is then stuck until the next run. Blocking and canceling come first, with all their tries.
- If one person has several accounts, all are kept up and closed, and the first by username gets whatever is handed to them.
- A run reads the roster and the date once, as it starts. To act on a newer roster, stop it and run it again. A second `sync` on the same state folder is turned away meanwhile.
