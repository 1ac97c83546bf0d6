# Notes

## Open questions
SPEC.md is a brief, so these were decided without the owner.
- **Which directory is it?** None is named, so README.md defines a small HTTP API. A real directory needs an adapter, or changes to src/directory.stet.
- **Who is "also leaving"?** Anyone whose current row has an end date, however far off. So a manager on a fixed-term contract is never a successor. They do get the reports that the roster itself gives them, since that is HR's choice and not a handover.
- **How is a rehire recognized?** By the roster's id alone, which has to stay with one person for life. Names are never matched, since two people can share one. Someone who comes back under a new id is a newcomer.
- **Is someone a leaver if their return is already on the roster?** No. Their account is blocked and kept, with its documents, so that a weekend between two contracts destroys nothing.
- **Is someone a leaver if they vanish from the roster?** No. Only an end date closes an account, so that a partial export can't.

## Rules that must always hold
1. An account is never deleted until its transfer is confirmed and it owns exactly zero documents.
2. Nothing is handed to someone who is also leaving.
3. A username is never given to a second person, even after its account is gone.
4. A leaver's documents and reports go to the nearest manager who is staying.
5. Nobody who still works here is locked out or loses their account, and nobody who has left can sign in after a run.
6. A run that fails or is killed can be run again, and gives nobody a second account.
7. A step is listed as done only if the directory showed it done.
