# Notes

## Open questions
- **Do outside callers send a key?** The service assumes so: an operation that's called from outside
  the catalog has a key to forward. Their retries are unknown unless they're declared as operations.
- **Is going round a circle a retry?** Here it isn't. A circle with no retry is accepted even if it
  loses the key on the way to money, and is reported both as a circle and as a lost key.
- **Are two routes to one money-moving operation a double charge?** They may be a payment and its
  fee, so they're counted and not refused.
- **Can a money-moving operation ignore the key?** Each is assumed to honor a key that reaches it.
  For one that doesn't, declare the calls to it as `drop`.

## What must always hold
1. No retry can reach a money-moving operation unless the same duplicate key survives every step from
   the retry to that operation. A change that would allow it is refused, whoever else is making one.
2. A change that's refused changes nothing, and a safe one is never refused as unsafe.
3. Attempt counts multiply along a path and add across paths, exactly, however large they get.
4. A circular call chain is reported with its members, and never given a finite estimate.
5. A wait is never understated, and every caller that gives up before its callee may answer is shown.
6. Only engineers and admins change the catalog, and only people with a token see it.
