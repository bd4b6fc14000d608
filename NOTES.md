# Notes

## What must always hold
1. No retry can reach a money-moving operation unless the same duplicate key survives every step from
   the retry to that operation. Going round a circle is a retry. A change that would allow it is
   refused, whoever else is making one.
2. A change that's refused changes nothing, and a safe one is never refused as unsafe. A circle that
   keeps its key, or can't reach money, is only refused if it breaks a declared limit.
3. Attempt counts multiply along a path and add across paths, exactly, however large they get.
4. A circular call chain is reported with its members, and never given a finite estimate.
5. A wait is never understated, and every caller that gives up before its callee may answer is shown.
6. Only engineers and admins change the catalog, and only people with a token see it.
7. A report is of one catalog and its limits, even if it's read while a change is being saved.
8. Once a token's replacement or its account's removal is answered, nothing more is saved under it,
   no request that was still arriving is served, and nothing that's saved later is ever shown to it.
9. No saved change leaves a figure both over its limit and larger than it was, whoever else is changing
   the catalog or the limits. No other change is refused as over a limit.
10. A limit lasts, on its operation, until an admin replaces or removes it. So it follows a rename. Only
    an admin can take a limit off a name.
11. A limit's figure agrees exactly with the estimates for the same catalog.
12. After a rename, the estimates and findings say what they said before, apart from the name and any
    order or tie that goes by it.
13. A rename is saved whole or not at all. It loses no call, and undoes no change that someone else has
    saved, even at the same moment.
14. A change with a condition is only saved if that condition holds, whoever else is changing the catalog.

## Other rules

### The order of refusals
A request is refused for the first of these that applies.
1. Its path is ambiguous, as with an encoded slash (400 `odd_path`), or is over 4,096 bytes (414).
2. It has no good token (401), or its role is too low (403).
3. It has a query parameter, or else it's a change with a condition, that its route doesn't take, even
   an empty one (400). The `field` names the first.
4. Its `Idempotency-Key` was used for another request (409 `key_reused`). If it repeats a saved one, it
   gets that one's answer here, whatever has changed since.
5. Its body is bad (400), and then what it's about isn't there (404). A name that no operation could
   have gets 404, under /limits even with a bad body, but declaring one gets 400 with the rule for names.
   A `remove` list is refused for its first bad name, with 400 if that's also put, or else 404.
6. Its condition fails (412).
7. It conflicts with what's stored (409), in the order `name_taken`, `too_large`, `undeclared_callee`,
   `could_charge_twice`, `has_limits` and `over_limit`.

### Changes
- A change is judged by the whole catalog that it would leave. So an operation can't be removed while
  another calls it, and marking one as moving money can be refused for its callers' retries. Timeout
  problems and lost keys don't refuse a change by themselves.
- A stored catalog that's already unsafe still opens, gives every report and takes limits. Only a
  change that mends it is saved, so until then every rename is refused, with the new name in its `route`.
- Renaming an operation to its own name gets `name_taken`.
- A rename's condition is about the operation that's renamed, and not the new name. A condition that's
  neither `*` nor a list of quoted tags fails. A read ignores conditions, so none gets 304.
- Equal declarations have the same `ETag`, so one that's put back as it was has its old tag again.
- Changes to the catalog and to limits wait for the same lock, which has no time limit of its own.

### Keys and circles
- A `new` key in an operation that nothing calls is accepted, and isn't listed as lost. A call with a
  `new` key may retry, though a key was dropped above it.
- A money-moving operation honors a key that reaches it. For one that doesn't, declare the calls to it
  as `drop`. No operation is assumed to stop duplicates on their way to another.
- Circles that share a member are one circle, and an operation that calls itself is a circle. One that
  has to keep its key, and doesn't, is only blamed if no call's own attempts could charge twice. The
  `error` then says that a circle is the cause, and the `route` comes back to an operation that it has
  passed, includes a call that loses the key, and ends at money. It needn't be a shortest one.

### Figures and limits
- Every declared call is assumed to be made, on every run. Two routes to one money-moving operation are
  counted, and not refused.
- An answer that comes just as its timeout ends is in time.
- A figure is over a limit only if it's larger. Unbounded is larger than every number, and equal to itself.
- A limit is saved, and an admin may rename its operation, even if its figure is already over it.
- A null limit gets 400. Replacing an operation's limits doesn't count toward the 100 that may have them.

### Tokens and waiting
- Each copy works on four reports at once. Others wait, with accounts taking turns, and get 503 after
  25 seconds.
- Removing an account, or replacing its token, waits for its changes that are already under way. A
  report that has already begun to read the catalog is still sent. One that's waiting its turn gets 401
  when that wait ends, even if its turn never comes.

### Sizes
- An operation's name has 1 to 80 of a-z, 0-9, dot, hyphen and underscore, and doesn't begin with a dot.
- An account's name has 1 to 100 characters, and needn't be unique.
- The catalog holds 2,000 operations and 20,000 calls, and a change's body 8 MiB. A call makes at most
  1,000 attempts, and a declared time is at most 30 days.
