# Notes

## Open questions
- **Do outside callers send a key?** The service assumes so: an operation that's called from outside
  the catalog has a key to forward. Their retries are unknown unless they're declared as operations.
  So a `new` key in an operation that nothing calls is accepted and isn't listed as lost, though a
  customer who retries it would be charged again. The alternative is to list it.
- **Does "every step" include those above the retry?** Only as far as the retry needs a key to
  forward. A call that makes a `new` key may retry, even if an earlier key was dropped above it.
- **Is going round a circle a retry?** Here it isn't. A circle with no retry is accepted even if it
  loses the key on the way to money, and is reported both as a circle and as a lost key. Each
  time round could then charge again. The alternative is to refuse it.
- **Are two routes to one money-moving operation a double charge?** They may be a payment and its
  fee, so they're counted and not refused.
- **Can a money-moving operation ignore the key?** Each is assumed to honor a key that reaches it.
  For one that doesn't, declare the calls to it as `drop`.

## What must always hold
1. No retry can reach a money-moving operation unless the same duplicate key survives every step from
   the retry to that operation. A change that would allow it is refused, whoever else is making one.
2. A change that's refused changes nothing, and a safe one is never refused as unsafe.
3. Attempt counts multiply along a path and add across paths, exactly, however large they get.
4. A circular call chain is reported with its members, and never given a finite estimate.
5. A wait is never understated, and every caller that gives up before its callee may answer is shown.
6. Only engineers and admins change the catalog, and only people with a token see it.
7. A report is of one catalog, even if it's read while a change is being saved.
8. Once a token's replacement or its account's removal is answered, nothing more is saved under it,
   and no request that was still arriving is served.

## Other rules
- There's one catalog, which all engineers share. The last change to an operation replaces it whole.
- A change is judged by the whole catalog that it would leave. So an operation can't be removed while
  another calls it, and marking one as moving money can be refused for its callers' retries.
- Timeout problems, circles and lost keys don't refuse a change by themselves.
- Every declared call is assumed to be made, on every run. No operation is assumed to stop duplicates
  on their way to another.
- An answer that comes just as its timeout ends is in time. A call to an operation whose figures are
  unbounded is `impossible`.
- A `new` key in an operation that nothing calls is where the key begins, and isn't listed as lost.
- Circles that share a member are reported as one. An operation that calls itself is a circle.
- `runs` is still exact for the parts of a chain that no circle leads to.
- Removing an account, or replacing its token, waits for its changes that are already under way. A
  report that's already under way is still sent.
- Each copy works on four reports at once. Others wait, with accounts taking turns, and get 503 after
  25 seconds.
- A name has 1 to 80 of a-z, 0-9, dot, hyphen and underscore, and doesn't begin with a dot.
- The catalog holds 2,000 operations and 20,000 calls, and a change's body 8 MiB. A call makes at most
  1,000 attempts, and a declared time is at most 30 days.
