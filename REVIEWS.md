# Reviews

## 2027-01-08, at ea6e486 (after renames)
**No bug found.**

### What was tried
All of it went through two copies of the built server, on one Postgres.
- 4,000 drawn changes, renames and limits on up to nine operations. Each answer, and the estimates,
  findings and limits after it, matched a model written separately in Python.
- Renames to odd but allowed names (`a..b`, `-`, `0`, `rename`, 80 letters), then reading, limiting and
  paging them. Repeated and unknown JSON fields, bad numbers, odd paths and bad paging were refused.
- An `Idempotency-Key` sent again: to the other copy, for another operation, by another account, after a
  refusal, after the rename was undone, and with an ended token.
- 100 races of a repeated rename against an edit to its caller, a new limit and three reads.
- `kill -9` at nine moments around a rename that 20,000 calls follow. Each time the calls and the limit
  had all moved or none had, and sending it again finished it.
- Full catalogs as a chain, a star and a hub, with fresh and stale statistics in Postgres. A rename
  alone took at most 0.61 s. Reports, changes and a rename were also sent at once, with 300 limits.

### For the owner to decide
Each of these follows NOTES.md or a ticket, and was seen. The most harmful come first.

1. **An engineer can get out from under an admin's limit by a rename.** Take the ticket's catalog, with
   `{"max_runs": 27}` on `nip`. An engineer renames `nip` to `nip.old`, then declares a new `nip` and
   has `switch` call it with 1,000 attempts. Both get 204, and `app` now makes 9,012 calls.
   `GET /limits` shows only `nip.old`, at "1" and not over. `has_limits` stops the same trick by removal.
   A copy under another name could always escape a limit, but now it can keep the name.
   Should renaming an operation that has limits need an admin?
2. **An edit that arrives just after a rename makes a second operation.** Rename `pay` to `bank`, and
   then `PUT /operations/pay` with a new `work_ms`, as a colleague who hadn't heard would. It gets 204,
   and both are listed. Callers use `bank`, so the edit reaches none of their figures, and nothing says
   so. Should a `PUT` be able to say that it only replaces?
3. **One circle switches off a `max_runs` limit for every caller.** `app` calls `pay` 3 times, and `loop`
   calls itself and `pay`. With `{"max_runs": 3}` then put on `pay`, raising `app` to 1,000 attempts gets
   204, since the figure was already unbounded. Should the chains with no circle still be held to it?
4. **A queue of changes can hold up a rename for over ten seconds, and reads too.** In a full catalog
   with 300 limits whose runs have thousands of digits, a rename behind 8 changes took 10.5 s. Behind 40
   it took 30 s, `GET /findings/circles` took 29.6 s, and 18 of the changes got 503. Removing an engineer
   who had sent 40 took 24 s, and 17 of theirs were saved. Do the ten seconds include waiting?
5. **A key that's made at the top of a chain gets no warning.** If `app` calls `pay` with a `new` key and
   nothing calls `app`, there's no finding, though a customer who sends it again pays again. It's
   refused once that customer is declared. Two calls to `pay` with a `new` key each get no finding either.
   The ticket for circles settled both.
6. **A stored catalog that's unsafe blocks every rename,** even of an unrelated operation, with 409
   `could_charge_twice`. That's the open question in NOTES.md. Mending the catalog still works.
