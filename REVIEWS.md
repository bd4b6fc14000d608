# Reviews
Each review describes the commit that it names. The owner has since settled all of the cases below. The
first review's 1 and 2, and the second's 1, 2, 3 and 6, led to changes, and the rest stay as built.

## 2027-01-08, at ea6e486 (after renames)
**No bug found.**

### What was tried
All of it went through two copies of the built server, on one Postgres.
- 4,000 drawn changes, renames and limits on up to nine operations. Each answer, and the estimates,
  findings and limits after it, matched a model written separately in Python.
- Renames to odd but allowed names (`a..b`, `-`, `0`, `rename`, 80 letters), then reading, limiting and
  paging them. Repeated and unknown JSON fields, bad numbers, odd paths and bad paging were refused.
- An `Idempotency-Key` sent again: to the other copy, for another operation, by another account, after a
  refusal, after the rename was undone, and with an ended token.
- 100 races of a repeated rename against an edit to its caller, a new limit and three reads.
- `kill -9` at nine moments around a rename that 20,000 calls follow. Each time the calls and the limit
  had all moved or none had, and sending it again finished it.
- Full catalogs as a chain, a star and a hub, with fresh and stale statistics in Postgres. A rename
  alone took at most 0.61 s. Reports, changes and a rename were also sent at once, with 300 limits.

### For the owner to decide
Each of these follows NOTES.md or a ticket, and was seen. The most harmful come first.

1. **An engineer can get out from under an admin's limit by a rename.** Take the ticket's catalog, with
   `{"max_runs": 27}` on `nip`. An engineer renames `nip` to `nip.old`, then declares a new `nip` and
   has `switch` call it with 1,000 attempts. Both get 204, and `app` now makes 9,012 calls.
   `GET /limits` shows only `nip.old`, at "1" and not over. `has_limits` stops the same trick by removal.
   A copy under another name could always escape a limit, but now it can keep the name.
   Should renaming an operation that has limits need an admin?
2. **An edit that arrives just after a rename makes a second operation.** Rename `pay` to `bank`, and
   then `PUT /operations/pay` with a new `work_ms`, as a colleague who hadn't heard would. It gets 204,
   and both are listed. Callers use `bank`, so the edit reaches none of their figures, and nothing says
   so. Should a `PUT` be able to say that it only replaces?
3. **One circle switches off a `max_runs` limit for every caller.** `app` calls `pay` 3 times, and `loop`
   calls itself and `pay`. With `{"max_runs": 3}` then put on `pay`, raising `app` to 1,000 attempts gets
   204, since the figure was already unbounded. Should the chains with no circle still be held to it?
4. **A queue of changes can hold up a rename for over ten seconds, and reads too.** In a full catalog
   with 300 limits whose runs have thousands of digits, a rename behind 8 changes took 10.5 s. Behind 40
   it took 30 s, `GET /findings/circles` took 29.6 s, and 18 of the changes got 503. Removing an engineer
   who had sent 40 took 24 s, and 17 of theirs were saved. Do the ten seconds include waiting?
5. **A key that's made at the top of a chain gets no warning.** If `app` calls `pay` with a `new` key and
   nothing calls `app`, there's no finding, though a customer who sends it again pays again. It's
   refused once that customer is declared. Two calls to `pay` with a `new` key each get no finding either.
   The ticket for circles settled both.
6. **A stored catalog that's unsafe blocks every rename,** even of an unrelated operation, with 409
   `could_charge_twice`. That's the open question in NOTES.md. Mending the catalog still works.

## 2027-01-08, at 29ac5f2 (a second look, where the first didn't)
**No bug found.**

### What was tried
All of it went through the built server and Postgres.
- Accounts: odd names, roles and ids, paging 265 of them, 20 replacements of one token at once, and
  twelve admins removing each other in a ring. Near-miss tokens, a stored hash as a token, `HEAD` and
  disguised paths let nobody in. The log had none of the tokens that were looked for.
- About 7,800 database connections cut at drawn moments, during changes, limits, reports and removals of
  accounts. Every 204 was saved, nothing was half saved, and no report was wrong. A change that was saved
  but got 503 didn't undo a later one when it was sent again under its key.
- A database from the first release (289a8ed), with two unsafe circles, opened by three new copies at
  once. Its token, reports and `Idempotency-Key` carried over, one change mended both circles, and the
  old build then wouldn't start. A dump and restore also kept the reports and tokens.
- Callers that hang up, stall a body or never read, and one account asking for 300 reports, during which
  another's took at most 2.7 s. A copy frozen in a change held up the other's for 22 s, and undid nothing.
- A catalog with 16,000 calls above a chain of 2,000, and 300 limits. Reports and changes ran together,
  also on one core and in 384 MB. None failed, and a change took at most 3.7 s.
- README.md's example requests, which answer as it says.

### For the owner to decide
Each was seen, and none breaks a written rule. The most harmful come first. Cases 2 and 5 use the catalog
from the ticket for limits.

1. **A stale edit can unmark money, and `If-Match` doesn't stop it.** One engineer fetches `fee`, another
   marks it as moving money, and the first sends their copy back with a new `work_ms`. It gets 204, even
   with `If-Match: "stale"`, and `fee` no longer moves money. A `PUT` with `If-None-Match: *` replaces an
   operation too. No earlier version is kept, and the log doesn't name the operation. Should those headers
   be honored or refused? Should unmarking money need an admin?
2. **A `PUT` that leaves out `steps` removes every call.** Put `switch` as
   `{"moves_money": false, "work_ms": 5}`, meaning only to change its time. It gets 204, and its call to
   `nip` is gone. Then `api` may retry it with `drop`, and that lost key has no `path_to_money`. Should
   `steps` be required, as the other two fields are?
3. **A removed account can see a change that's saved after its removal.** In the large catalog above, a
   reviewer sent 30 `GET /limits` and then asked for an estimate. They were removed (204), and then an
   operation was renamed `secret.bank`. The estimate came 13 s after the removal, with that name in it.
   In another run one came after 24 s. NOTES.md says that a report that's under way is still sent. Does
   that include one that's only waiting for its turn? If not, this is a bug against rule 6.
4. **Removing an admin doesn't end the tokens that they made.** An admin adds an admin named `ci`, and
   keeps its token. Once they're removed, that token still deletes limits. The same goes for a token that
   they made for someone else's account. Should `GET /accounts` say who made each token?
5. **A `max_wait_ms` limit is met by a chain that can never answer in time.** With 15000 on `ussd`, giving
   `nip` an hour of work gets 204. `ussd`'s `no_failure_ms` is "3600000", and its limit is "15000" and not
   over, since it gives up by then. The timeout findings do show it. Should a deadline cap
   `no_failure_ms` too?
6. **An unknown query is ignored, though an unknown field gets 400.** `DELETE /limits/q?kind=max_runs`
   removes all of `q`'s limits, and `POST /changes?dry_run=true` saves the change. Should they get 400?
7. **Mending findings while paging skips others.** With four lost keys, read `?limit=2`, mend those two
   and read `?limit=2&offset=2`. It's empty, and only its `total` of 2 says that any are left.
