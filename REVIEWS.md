# Reviews

## 2027-01-07, after preferred usernames (9e48cad)
I ran the built program against a stand-in directory over HTTP, and found four bugs. In none of the runs was a document lost, or a username that a `sync` had seen given to a second person.

**Tried, and found right:** about 60 odd rosters (byte-order marks, quotes, no-break spaces, repeated headings, short rows and dates), time zones, `--wait` values and usernames that need escaping in a URL. Kills during a wait, four runs at once, a roster that's piped or replaced during a run, and a ledger that's cut short or reached through a link. 400 random offices through seven rosters each, with refused calls and lost replies, checking each creation, transfer and deletion. 100,000 people took under 3 seconds to plan, and about 610 MB.

Below, each roster has the usual heading and `E1,Cy,Young,,2015-04-01,`, the directory has `cy` (E1), and the state folder is new. Bo's account is `bo.lee` (E2, Bo Lee, under `cy`, 12 documents).

### Bugs, worst first
**1. After a `sync` with no token, a lost row deletes the account of someone who still works here.**
- Input: Bo has the rows `E2,Bo,Lee,E1,2016-01-01,2025-12-31` and `E2,Bo,Lee,E1,2026-01-01,`. Run `sync` with `DIRECTORY_TOKEN` unset or empty, or `DIRECTORY_URL` unset, which exits 2. Drop his second row, and run `sync` with both set.
- Right: `stuck    transfer documents: the row from 2026-01-01 has gone from the roster`, and exit 1. NOTES.md says that a `sync` "remembers the roster's dates even if it can't read the directory", and rule 9 holds whichever runs fail. That's what happens if the first run's connection is refused instead.
- Got: his documents go to `cy`, his account is deleted, and it exits 0.

**2. After a 404 for one account, a leaver can still sign in or someone gets a second account, with exit 0.** The 404 is true if an administrator has just renamed the account. It's false if a gateway has begun to answer 404 to everything, even `GET /accounts`. Each begins just after `sync` has listed the accounts.
- Input: Bo's row ends on 2025-12-31, and `bo.lee` is renamed to `bo.li`, or everything gets 404.
  - Right: he's blocked, or else the run doesn't exit 0 (rule 5).
  - Got: `Bo Lee (E2, bo.lee) left on 2025-12-31` with no steps, and exit 0. He can still sign in.
- Input: Bo is staying, his row now says `Bo,Li`, and `bo.lee` is renamed to `bo.li`.
  - Right: nothing is created, since E2 has an account all along (rule 6).
  - Got: a new, empty `bo.lee` beside `bo.li`, and exit 0. If he prefers `bobby`, it creates `bobby`. It does that too if `bo.lee` isn't renamed and only gets two false 404s, though the field should change nothing for someone who has an account.
- Input: Bo has left, his transfer is confirmed, and everything gets 404.
  - Right: the deletion isn't listed as done (rule 7).
  - Got: `done     delete the account`, and exit 0. No `DELETE` was sent, and the account is still there.

**3. If an account once had no employee id, the run that closes it lists none of its steps.**
- Input: `bo.lee` has no id, and Bo is staying, so `sync` is stuck on `bo.lee has no employee id, and may be theirs`. Give it the id E2, as README.md advises, and run `sync`. Then end his row on 2026-06-30, and run `sync`.
- Right: his four closing steps are `done`, with `transfer documents to cy`, as for any leaver. SPEC.md says that finished steps are listed for each person.
- Got: he's blocked, handed over and deleted, but the report has only `Bo Lee (E2, no account) left on 2026-06-30`, as if he'd never had one. Only standard error says who got his documents.

**4. Taking back a preference can cost someone their usual username.**
- Input: the newcomers `E2,Ada,King,E1,2016-01-01,,` and `E3,Ada,King,E1,2016-01-01,,ada.king2`. The directory refuses every creation in the first `sync`. Empty E3's field, and run `sync` again.
- Right: E3 gets `ada.king2`, which NOTES.md calls "the username that they would have had without it".
- Got: `ada.king3`, and nobody has `ada.king2`.

### For the owner to decide
I saw each of these happen. README.md or NOTES.md names or allows most of them, but each could hurt someone. They exit 0 unless it says otherwise.

Documents go to the wrong person, or an account is deleted, for good:
1. **A named successor's row is lost.** The same run says that her row "has gone from the roster" and exits 1, yet gives the leaver's documents to his manager and deletes his account. Should a line that reaches someone whose row is lost be stuck?
2. **An export loses the `successor` column.** The documents go to the manager, with no warning.
3. **A row wrongly gains an end date,** even one from 2018. The account is closed in that run. Should there be a few days between blocking and deleting?
4. **An administrator starts a transfer into a leaver's account, or gives it a report, after the list.** It's deleted with the transfer running.

A leaver keeps their access or their account:

5. **Their account has no employee id.** They can still sign in, and are listed with `no account`. That's so even if it has their name and username, or if an earlier `sync` saw it with their id. A newcomer would be stuck on the same account, and rule 5 makes no exception.
6. **The export is cut off just before the last row's end date.** That leaver is unblocked, and their transfer is canceled.
7. **HR drops a blocked leaver from the export.** Their transfer is canceled, and the account stays with its documents. Later reports only say that it `isn't on the roster`.

Someone gets a second account:

8. **A hand-made account has no id, and has the username that they prefer.** With `ivan.petrov` (Ivan Petrov) in the directory, Иван Петров is stuck on `ivan.petrov is already taken`. README.md says to change or empty the field, and emptying it creates `user` as well. The ticket says that such accounts were made by hand. Should this say that the account may be theirs?
9. **Their account has no id and a nickname,** or its id is a single space, or has a no-break space after it.
10. **A creation takes effect late, and the preference has changed** (NOTES.md's second question). Later runs list both accounts, and warn of nothing.

Others:

11. Any free username can be preferred, such as `admin`, or one of 70,000 letters. A username counts as free if its account came and went with no `sync` to see it, and a namesake then gets it.
12. A preference that's typed on the wrong row, and whose creation fails, stays reserved. The person it was meant for can never have it.
13. A handover can make a circle in the directory through someone whose own step is stuck (exit 1). The ticket has settled this.
14. If the directory answers reads but gives 503 to every change, each step takes 1.5 seconds to get stuck (exit 1). That was 31 seconds for 20 newcomers, so it would be over 4 hours for 10,000.
15. A directory that lists 100,000 accounts on one page can't be read (exit 2), and README.md gives no limit. An account named `.` can't be blocked (exit 1), just as it says of `..`.

## 2027-01-07, a second look at the same code (0a043b9)
I looked where the review above didn't, and found two more bugs. The code hasn't changed, so its four are still open. The roster, `cy` and Bo's account are as it describes, and Bo "has left" if his row ends on 2025-12-31.

**Tried, and found right:**
- 2,500 random CSV files with known answers, mixing blank lines, line breaks in cells, quotes, line endings and no-break spaces. Dates with a time, Latin-1 and UTF-16 files, and control characters in ids.
- 2,000 random offices through four rosters each, starting from an untidy directory: several accounts for one person, usernames that differ only in case, suspensions, administrators' transfers, and accounts that manage themselves. No document was lost, and no step waited for something that couldn't happen. Repeating a `sync` changed nothing, and `plan` agreed with it.
- A `DIRECTORY_URL` with a path, 503 for one call in ten, a limit of ten calls a second, and replies that are late, redirects or HTML.
- Signals during a round, a full standard output or error, a ledger that can't be saved, and a state folder that's removed during a run.

### Bugs, worst first
**1. If an account is renamed while `sync` reads the list, its owner gets a second account or isn't blocked, with exit 0.** Unlike bug 2 above, no call fails or gets a 404.
- Input: the directory lists 100 accounts to a page, and has `cy`, `m0` to `m149` (not on the roster) and `zoe.west` (E2, 12 documents), all of which an earlier `sync` has seen. Between the first page and the second, an administrator renames `zoe.west` to `adams`. Her row is `E2,Zoe,Adams,E1,2016-01-01,`.
  - Right: nothing is created, since E2 has an account all along (rule 6).
  - Got: a new, empty `zoe.west` beside `adams`, and exit 0. The next `sync` keeps both, and exits 0.
- Input: the same, but her row is `E2,Zoe,West,E1,2016-01-01,2025-12-31`.
  - Right: she's blocked, or else the run doesn't exit 0 (rule 5).
  - Got: `Zoe West (E2, zoe.west) left on 2025-12-31` with no steps, and exit 0. She can sign in until the next `sync`.

**2. `sync` can poll for minutes longer than `--wait` says.**
- Input: `sync --wait 2s`, with blocked leavers whose transfers to `cy` are running. In one run there are 5, and `GET /accounts/USERNAME` takes 12 seconds while the list answers at once. In another there are 500, and every call succeeds in 0.1 seconds.
- Right: exit 3 after about 2 seconds, and the call that's under way. README.md says that it "polls transfers for as long as `--wait` says".
- Got: exit 3 after 204 seconds for the 5, which is 41 for each, and after 52 seconds for the 500. Another `sync` is turned away meanwhile, so it can't block a new leaver.

### For the owner to decide
I saw each of these happen, and none is in the list above. They exit 0 unless it says otherwise.

Documents go to the wrong person for good, or the report doesn't say where they went:
1. **An end of `9999-12-31`,** which some HR systems write for "no end", makes a manager a leaver. They're passed over, and their report's documents go to the manager above.
2. **The heading is `successor_id`, or `successor` with a zero-width space.** The column is ignored with no warning, and the documents go to the manager. `Preferred Username` is ignored too.
3. **The successor has a second account that sorts first,** such as `admin.cy`. It gets the documents in place of `cy`.
4. **A manager's row is known to be lost.** They're passed over just as a named successor is in gap 1 above, and the leaver is deleted (exit 1).
5. **An administrator's transfer empties Bo's account into `di`,** who is leaving. The report and the log only say `transfer documents to cy`, and `cy` got nothing.
6. **A wrong end date is taken back after the transfer is confirmed, and before the deletion.** Bo is unblocked with none of his 12 documents, and the report doesn't say that `cy` has them.

Someone gets an account or a username that they shouldn't:

7. **A spreadsheet drops the zeros from ids,** so that `001` becomes `1`. The run says that everyone `has gone from the roster` and exits 1, but it has already given each a second account. Those can still sign in once the roster is mended. Should a creation wait if a vanished person's account has the same name?
8. **An old export is run again** after Bo's account was deleted. It has no end for him, so he gets a new account that can sign in, although the ledger has his handover.
9. **An account with no id spells the name another way,** and has another username. `Sean O’Brien` doesn't hold up Sean O'Brien, and nor does a name with two spaces or a no-break space inside, or `Ruiz, José`.
10. **A list fails after its first page** (exit 2), and the usernames on that page aren't remembered. If `ada.king` is then deleted by hand, the next Ada King gets it.
11. **A name is corrected after a failed creation.** John Smith still gets `jhon.smiht`, which no account ever had. And a preference of `NULL` gives the username `null`.

Work isn't done, or is reported badly:

12. **The directory allows 60 calls a minute,** with `Retry-After`, and lists 7,000 accounts at 100 to a page. Each `sync` gives up at once on the 61st call (exit 2), so no leaver is ever blocked.
13. **Every poll gets 403, or a reply that can't be decoded.** Nothing is logged, and after the whole wait the report says `with 12 documents left` (exit 3), even if the transfer finished long before.
14. **The directory answers 202, and deletes or cancels half a second later.** All three tries are spent by then, so the step is stuck (exit 1) until the next run.
15. **A leaver's own `manager` is an id with no row.** The report says `no manager above Bo Lee (E2) is staying` (exit 1), where README.md's table leads one to expect `E77 isn't on the roster`.
