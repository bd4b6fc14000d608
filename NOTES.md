# Notes

## What must always hold
1. No retry can reach a money-moving operation unless the same duplicate key survives every step from
   the retry to that operation. Going round a circle is a retry. A change that would allow it is
   refused, whoever else is making one.
2. A change that's refused changes nothing, and a safe one is never refused as unsafe. A circle that
   keeps its key, or can't reach money, is only refused if it breaks a declared limit.
3. Attempt counts multiply along a path and add across paths, exactly, however large they get.
4. A circular call chain is reported with its members, and never given a finite estimate.
5. A wait is never understated, and every caller that gives up before its callee may answer is shown.
6. Only engineers and admins change the catalog, and only people with a token see it.
7. A report is of one catalog and its limits, even if it's read while a change is being saved.
8. Once a token's replacement or its account's removal is answered, nothing more is saved under it,
   no request that was still arriving is served, and nothing that's saved later is ever shown to it.
9. No saved change leaves a figure both over its limit and larger than it was, whoever else is changing
   the catalog or the limits. No other change is refused as over a limit.
10. A limit lasts, on its operation, until an admin replaces or removes it. So it follows a rename. Only
    an admin can take a limit off a name.
11. A limit's figure agrees exactly with the estimates for the same catalog.
12. After a rename, the estimates and findings say what they said before, apart from the name and any
    order or tie that goes by it.
13. A rename is saved whole or not at all. It loses no call, and undoes no change that someone else has
    saved, even at the same moment.
14. A change with a condition is only saved if that condition holds, whoever else is changing the catalog.

## Other rules
- There's one catalog, which all engineers share. The last change to an operation replaces it whole.
- A rename's condition is about the operation that's renamed, and not the new name. A condition that's
  neither `*` nor a list of quoted tags fails, with 412. A read ignores conditions, so none gets 304.
- A declaration that's put back as it was has its old `ETag` again, and equal ones share theirs.
- A change is judged by the whole catalog that it would leave. So an operation can't be removed while
  another calls it, and marking one as moving money can be refused for its callers' retries.
- A circle with a member that moves money or leads to money has to keep one key. It does just if
  every call between its members, and on every route from a member to money, is `forward`, and no
  route arrives at it without a key, as one does after a `drop` with no later `new`.
- A circle that doesn't gets 409 `could_charge_twice`. If a call's own attempts could charge twice
  too, the answer is about those. Otherwise the `error` says that a circle is the cause, and the
  `route` comes back to an operation that it has passed, includes a call that loses the key, and ends
  at the operation that could charge twice. It needn't be a shortest one.
- A stored catalog that's already unsafe still opens and gives every report. A change to it is saved
  only if it leaves the whole catalog safe, so every rename is refused until it's mended.
- Timeout problems, other circles and lost keys don't refuse a change by themselves.
- Outside callers are taken to send a key. So a `new` key in an operation that nothing calls is
  accepted, and isn't listed as lost.
- A call with a `new` key may retry, though a key was dropped above it.
- Two routes to one money-moving operation are counted, and not refused.
- A money-moving operation honors a key that reaches it. For one that doesn't, declare the calls to it
  as `drop`.
- Every declared call is assumed to be made, on every run. No operation is assumed to stop duplicates
  on their way to another.
- An answer that comes just as its timeout ends is in time. A call to an operation whose figures are
  unbounded is `impossible`.
- Circles that share a member are reported as one. An operation that calls itself is a circle.
- `runs` is still exact for the parts of a chain that no circle leads to.
- A `max_runs` figure is the largest `runs` that the operation has in any one chain, including its own.
  Separate chains aren't added up. A figure is over a limit only if it's larger, and unbounded is
  larger than every number and equal to itself.
- A limit is saved even if its figure is already over it, or the stored catalog is unsafe.
- A change that's invalid or unsafe is refused for that. Otherwise removing an operation that has limits
  gets 409 `has_limits`, and only then can a change get 409 `over_limit`.
- A limit is a whole number from 1 to 1,000,000,000,000, so a null gets 400. A bad body gets its 400
  before an undeclared operation's 404, and that comes before `too_large`. A name that no operation
  could have gets 404 under /limits, whatever the method.
- At most 100 operations have limits. Replacing one's limits doesn't count as one more.
- A rename is refused for the first of these: a bad body (400), an operation that isn't declared (404,
  as for a name that none could have), a failed condition (412), a new name that's declared, even as its
  own (409 `name_taken`), a catalog that's already unsafe (409 `could_charge_twice`, whose `route` has the
  new name), and limits on the operation if an engineer asks (409 `has_limits`).
- An admin may rename an operation that has limits, even one that's over them. An operation that's
  later declared under the old name has none.
- Changes to the catalog and to limits wait for the same lock, which has no time limit of its own.
- Removing an account, or replacing its token, waits for its changes that are already under way. A
  report that has already begun to read the catalog is still sent. One that's waiting its turn gets 401
  when that wait ends.
- Each copy works on four reports at once. Others wait, with accounts taking turns, and get 503 after
  25 seconds if their token hasn't ended.
- A name has 1 to 80 of a-z, 0-9, dot, hyphen and underscore, and doesn't begin with a dot. Declaring
  any other gets 400 with that rule, and a `GET` or a `DELETE` of it gets 404. But on any route, a
  path that's ambiguous, as with an encoded slash, gets 400 `odd_path`, and one over 4,096 bytes 414.
- A query parameter, or a change's condition, that its route doesn't take gets 400, even if it's empty.
  The `field` names the first. That comes after a 401 or a 403, and before the route's own refusals or a
  repeat's 204.
- The catalog holds 2,000 operations and 20,000 calls, and a change's body 8 MiB. A call makes at most
  1,000 attempts, and a declared time is at most 30 days.
