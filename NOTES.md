# Notes

## Rules that must always hold
1. An account is never deleted until its transfer is confirmed and it owns exactly zero documents.
2. A leaver's documents and reports go to their successor, however that person's employment is split into rows. Whatever the roster names, nothing is handed to someone who is leaving, has left or hasn't started. Documents go to nobody else, and never to a manager in place of a named person who is staying, is waited for or isn't on the roster.
3. A username is never given to a second person, even after its account is gone.
4. By today's roster, nobody who still works here is locked out or loses their account, and nobody who has left can sign in after a run.
5. A run that fails or is killed can be run again. No such run, changed preference or single rename of an account that a `sync` has seen gives a second account to someone who isn't confirmed.
6. A step is listed as done only if the directory showed it done, and no closing is listed for an account that the roster says will be kept.
7. While someone's row is lost, no transfer is started from their accounts or past them, and their accounts aren't deleted, however many runs there are, and whichever of them fail.
8. No `sync` exits 0 while someone who has vanished from the roster can sign in, unless they're confirmed.
9. While an account with no employee id looks like that of someone who isn't confirmed, they aren't given an account. If they have left, no `sync` exits 0 while it can sign in.
10. By today's roster, no handover makes anyone who works here their own manager, directly or through others.
11. A preferred username never renames or replaces an account, and an invalid one is never sent to the directory.

## Other rules
These are the rules that neither SPEC.md nor README.md gives.

### The roster
- Spaces, tabs and no-break spaces (U+00A0) are dropped around each field and each column's name. Other kinds of space are kept, and so are those inside a field.
- One invalid row refuses the whole roster: no id, no name, an end before the start, or one person's rows overlapping. So does a heading that differs from `successor` or `preferred_username` only in case.
- A person's name, preferred username, manager and named successor come from the row that covers today, or else their next row, or else their last. Naming yourself in either role is naming nobody, and someone with no manager on the roster has none in the directory.
- A rehire is known by their id alone, and never by name. They're marked "(rehired)" after a break on the roster, or if their last confirmed handover was for a day before their row starts.
- An account is created on its owner's first day, and one that exists earlier is blocked until then. Ahead of a break, its `later` step is "block sign-in".

### Successors and managers
- Someone is waited for if the line reaches them by name, they don't work here today, and their next unbroken employment has no end. That holds even if the line has passed them as a manager, or began with them. The steps that need them are pending, even for a report whose account is already under theirs.
- A successor who can't sign in is waited for too, for reports as well as documents.
- A line ends with no successor at a named id that isn't on the roster. A leaver with no successor is blocked and kept.
- A `later` closing names today's successor, even one who is waited for, or says why there's none.
- A manager keeps the reports that the roster gives them through their last day, even if they're leaving or can't sign in, since that is HR's choice and not a handover. While a manager is yet to start or return, those reports go to the manager's successor.
- Someone who succeeds their own manager gets the manager that they would if the roster named no successors. If their manager had none, they report to nobody.
- If the managers worked out for those who work here today form a circle, "set the manager" is stuck for each on it who'd get another than their `manager` field gives. That comes ahead of any waiting, and holds even if the account already has that manager.

### Closing an account
- An account with no documents still needs a confirmed transfer. A transfer that fails or leaves documents behind is started again.
- A running transfer is canceled if its owner is no longer a leaver, its recipient is no longer their successor, or their successor is yet to start. Documents that have already moved stay moved, and a confirmed transfer stands. An administrator's transfer is never canceled.
- An account is kept while another reports to it, or a transfer into it is running. Reports are moved from a leaver even after the leaver's account is gone, if the ledger has its username as theirs alone.
- If one person has several accounts, all are kept up and closed.
- An account that isn't on the roster is only changed to move it from a manager who has left, or to cancel this command's transfer from it.

### When the roster can't be trusted
- A row is lost if someone has left by today's roster, and a `sync` has seen a row of theirs that starts after their last day. They're blocked and their reports move, as for any leaver. Their transfer is stuck ahead of any other reason, or their deletion is if a transfer is already running or done. Next in order, the transfer of a leaver whose line passes over them is stuck, and names the first such person, even one with no account. That leaver is still deleted after a transfer that was already running or done.
- Someone has vanished if a `sync` has seen a row of theirs, and today's roster has none. They aren't blocked or closed, and "block sign-in" is stuck for each of their accounts that can sign in.
- A `sync` remembers the roster's dates even if it then exits with 2, because it can't read the directory or a `DIRECTORY_` setting is missing or invalid.
- An account with no employee id, or an empty one, looks like someone's if it has their full name, or the username that their name gives before any number. Case is ignored, even between Turkish İ and i or I and ı, and so are spaces around a name, but accents count. A newcomer's creation is then stuck ahead of any other reason, and names the first such account by username. If the account can sign in, and looks like that of someone whose rows have all ended, its "block sign-in" is stuck. That names the first such person on the roster who isn't confirmed, even one who has another account.
- `--confirm` replaces the date that earlier rosters gave someone with today's roster's, and forgets any unsettled creation of theirs. Later runs keep to that, unless it was given to `plan` or to a `sync` that exits with 2. That no account looks like theirs holds for one run only. An unknown id changes nothing.

### Usernames
- An invented username is `given.family` in lower-case ASCII letters, followed by 2, 3 and so on if it has ever been used or reserved, in any case. Accents are dropped, some letters are spelled out, such as ß as `ss`, Ə as `a` and Ħ as `h`, and the rest are left out. A name with no Latin letters gives `user`. The username doesn't change when the name does.
- A rehire who had several accounts, and prefers no username, gets the one that was seen last.
- A username that was seen with no employee id, or with two, is never given to anyone. Nor is one whose account was gone when it was first seen, as someone's manager or a transfer's recipient.
- Preferred usernames are reserved in the roster's order, and before any is invented. They're used even for a rehire, or after a refused creation.
- No username is invented for someone whose preference is invalid or taken, or while an account looks like theirs. Their heading shows the one that they had before, if any.
- If a preferred username's account was never seen, and the field is then emptied, the person gets their earlier username or else an invented one. They only keep the preferred one if it's what would have been invented for them when it was reserved. Otherwise it counts as used, so a second Ada King who takes back `ada.king2` can get `ada.king3`.
- A creation is unsettled while it may have worked, until a `sync` sees an account with that person's id, or with just that username. Meanwhile, creating their account under another username is stuck, after any other reason. The new username is still reserved, and shown in their heading.
- A creation may have worked unless each of its calls was never sent or was clearly refused, which is a 4xx other than 408 or 499, or a 503 or 507 with `Retry-After`. After a kill, any creation in the round that was under way may have worked, even one that wasn't sent.

### A run
- A run reads the roster and the date once, as it starts. To act on a newer roster, stop it and run it again. A second `sync` on the same state folder is turned away meanwhile.
- A run that can't go on blocks nobody first, whether that's for an invalid row, an account that can't be decoded or a full disk.
- Each step is tried up to three times in a run, and is then stuck until the next run. Blocking and canceling come first, with all their tries.
- A wait ends as soon as a poll shows any change to a leaver's account but its count of documents. The accounts are then listed again, and a run that can't list them stops early.
- An account goes missing if it gets a 404, or if a `sync` has seen it and a list lacks it or shows it with another id. It's only taken to be gone once a later list lacks it too, even after this command's own deletion. So the accounts are listed again before anything more is planned, by `plan` as well. A `sync` stops early if that fails, or if three lists in a row each lack yet another account.
- A state folder from an older version still opens, with no dates or unsettled creations if that version kept none. Running such a version again erases them.
