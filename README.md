# Retries All the Way Down

An HTTP service on Postgres that follows declared calls between payment systems, to expose
multiplying retries, impossible timeouts and routes that could charge a customer twice.

## Running it

    stet build
    export ADMIN_TOKEN=$(openssl rand -hex 16)
    kit/bin/with-database tmp/main &

That serves http://127.0.0.1:8080 on a development database, which needs Postgres 14 or later to be
installed. To use your own, set `DATABASE_URL`. `HOST`, `PORT` and `HOSTS` (the names that it answers
to) are optional. Several copies can share a database. Only this service should have write access to
it, since another program could store a catalog that's unsafe or can't be read.

Declare three retries at each of two layers, and see what one payment can turn into:

    api() { path=$1; shift; curl -s "127.0.0.1:8080$path" -H "Authorization: Bearer $ADMIN_TOKEN" "$@"; }

    api /changes --json '{"put": {
      "checkout": {"moves_money": false, "work_ms": 10,
        "steps": [[{"to": "gateway", "timeout_ms": 5000, "attempts": 4, "key": "new"}]]},
      "gateway": {"moves_money": false, "work_ms": 20,
        "steps": [[{"to": "nip.transfer", "timeout_ms": 2000, "attempts": 4, "key": "forward"}]]},
      "nip.transfer": {"moves_money": true, "work_ms": 800, "steps": []}}}'

    api /estimates/checkout    # nip.transfer can run 16 times
    api /findings/timeouts     # checkout gives up at 5000 ms, and gateway can take 8020

A gateway that makes its own key would charge again each time checkout retries, so this gets a 409
with the code `could_charge_twice`, and the `route` that shows how:

    api /operations/gateway -X PUT --json '{"moves_money": false, "work_ms": 20,
      "steps": [[{"to": "nip.transfer", "timeout_ms": 2000, "attempts": 1, "key": "new"}]]}'

## Declaring an operation
An operation has `moves_money`, `work_ms` (its own time, apart from its calls) and `steps`. All three
are required, so one that makes no calls says `"steps": []`. Steps run in sequence, and each is a list of
calls that run in parallel. A call has:

| Field | Meaning |
|-|-|
| `to` | The operation that it calls, which has to be declared |
| `timeout_ms` | How long it waits for each attempt |
| `attempts` | How many it makes at most, counting the first |
| `backoff_ms` | The longest pause between two attempts, or 0 if it's left out |
| `key` | `forward` sends the duplicate key that the caller was given, if any. `new` makes one each time the caller runs, and keeps it for all of the call's attempts. `drop` sends none, or a different one on each attempt |

Outside callers are taken to send a key. A customer's own retries are only checked if they're declared
as an operation, such as a `customer` that calls `checkout` with several attempts.

Going round a circle is a retry too. So a circle that can reach money gets the same 409 unless one key
survives: no route arrives at it without a key, and every call on it, and from it to money, is
`forward`.

## Editing what you fetched
The last edit wins, unless it has a condition. `GET /operations/:name` gives an `ETag`, which is a hash of
the declaration. Send it back in `If-Match`, and a `PUT`, a `DELETE` or a rename of that operation is only
saved if the declaration is still the same. `If-Match: *` only replaces, and `If-None-Match: *` only
declares anew.

A failed condition gets 412 `precondition_failed`, after any 400 or 404 and before any 409. A saved change
that's sent again under its `Idempotency-Key` still gets 204. Any other route that changes something
answers either header with 400.

## Renaming an operation

    api /operations/gateway/rename --json '{"to": "switch"}'

Every call to it follows, in its place and with its settings, and so do its limits. The old name is left
undeclared, and may be declared again as a new operation. If the new name is already declared, the
rename gets 409 `name_taken`. Only an admin can rename an operation that has limits, and an engineer gets
409 `has_limits`.

## Limits
An admin can cap an operation's figures, and every change is then held to the caps:

    api /limits/nip.transfer -X PUT --json '{"max_runs": 16}'

| Kind | Its figure |
|-|-|
| `max_runs` | The largest `runs` that the operation has in any chain, including its own |
| `max_wait_ms` | Its `worst_wait_ms` |
| `max_busy_ms` | Its `worst_busy_ms` |

Each is a whole number from 1 to 1,000,000,000,000, and at most 100 operations have limits. A change
gets 409 `over_limit` just if it would leave a figure both over its limit and larger than it was, so a
team can work down to a new cap. The refusal has the `total` of limits at fault, and the first ten as
`broken`. An operation keeps its limits when it's replaced, and removing it gets 409 `has_limits`.

A limit is shown with its `operation`, `kind`, `allowed`, `figure` and `over`. In `broken` it also has
`was`, the figure before. There and in `GET /limits/:name` it has two more fields, which may be null:
- `route`, for a finite `max_runs`, shows where to cut. It begins at the first operation by name that
  nothing calls and whose chain has the figure, and has the largest product of attempts from there.
- `circle`, for an unbounded figure, has the members of the first reported circle that causes it.

A database from before limits opens with none. After that an older build won't start on it, since it
would ignore them. One that's already running goes on, so stop those before you declare a limit.

## Routes
Each takes a bearer token. The roles are reviewer, engineer and admin, and each may do all that the
one before it may. `ADMIN_TOKEN` is an admin's.

| Route | Role | What it does |
|-|-|-|
| `PUT`, `DELETE /operations/:name` | engineer | Declares, replaces or removes an operation |
| `POST /operations/:name/rename` | engineer | Gives it a new name: `{"to": name}` |
| `POST /changes` | engineer | Does several at once: `{"put": {name: operation}, "remove": [name]}` |
| `GET /operations`, `/operations/:name` | reviewer | Lists operations, or shows one as declared |
| `GET /estimates` | reviewer | Each operation's figures, with the most calls first |
| `GET /estimates/:name` | reviewer | Its figures, and how often one request `runs` each operation in its `chain` |
| `GET /findings/timeouts` | reviewer | Calls that are `impossible` (under the callee's `no_failure_ms`), then those where the caller `gives_up_early` (under its `worst_wait_ms`) |
| `GET /findings/lost-keys` | reviewer | Calls that drop or replace the key, those with a `path_to_money` first |
| `GET /findings/circles` | reviewer | The `members` of each circular chain |
| `GET /limits`, `/limits/:name` | reviewer | Lists limits, or explains one operation's. Those that are over come first |
| `PUT`, `DELETE /limits/:name` | admin | Replaces or removes an operation's limits |
| `GET`, `POST /accounts` | admin | Lists accounts, or adds `{"name": …, "role": …}` |
| `POST /accounts/:id/token`, `DELETE /accounts/:id` | admin | Replaces an account's token, or removes it |
| `GET /healthz` | no token | Says that the server is up |

A saved change gets 204, and may carry an `Idempotency-Key`. A list has up to `limit` items, at most
100. Operations and accounts go on from `after`, which is the last page's `next`, and estimates,
findings and limits from an `offset`. Any other query parameter gets 400, with its name as the `field`,
except on `/healthz`.

Figures are strings, since they can have thousands of digits. Each is exact, or is `"unbounded"`
because of a circle.

| Figure | For one run of the operation |
|-|-|
| `total_calls` | The calls in its whole chain, if every attempt is used |
| `no_failure_ms` | Its time to answer through the whole chain, if nothing fails and no caller gives up |
| `worst_wait_ms` | Its time to answer if each of its attempts runs to its timeout, as when replies are lost |
| `worst_busy_ms` | The time until its whole chain has stopped, since a callee goes on after its caller gives up |

## Warnings
- A limit doesn't cover a copy of its operation under another name, and holds nothing back while its
  figure is already unbounded.
- `max_wait_ms` can be met by giving up, so it takes `max_busy_ms` to cap the whole chain.
- Removing an admin doesn't end the tokens that they made for other accounts.
- Offsets shift when the catalog changes, so paging during a change can skip or repeat an item.

## What's proved
These hold for every catalog, on calls that return. That the searches end without a panic is only
tested. They rely on what Stet's libraries claim, as for big integers and `graph.reachable`.

The proofs stop at HTTP and at SQL. Turning a request into a change, what the statements lock, read and
save, and turning a figure or a refusal into a reply with its `code`, are only tested. So "written"
below means handed to the code that sends the SQL.

**Changes**
- A change or a rename is only written after the catalog has been locked and read, and a search of the
  catalog that it would leave has found no unsafe route.
- Nothing else of ours writes to the catalog. Changes to limits take the same lock first.
- If the search finds nothing, no route of any length lets a retry reach a money-moving operation
  without one key surviving from the retry on, and every circle that can reach money keeps one key. A
  request then pays under the key that it brought to the circle, however often it goes round.
- If the search blames a retry, its route is real, and takes that retry to money with no surviving key.
- It only blames a circle if no retry is unsafe, and the circle can reach money and doesn't keep one
  key. Its route is real, goes round that circle, loses the key and ends at money.
- A change is valid just if it removes only operations that are declared and that it doesn't also put,
  leaves every callee declared, and stays within 2,000 operations and 20,000 calls.
- A change or a rename with a condition is only written if that holds of the catalog that was read under
  the lock, and only fails as `precondition_failed` if it doesn't. Reading the headers, making tags and
  comparing the two are only tested.
- A change that's valid and safe, and that no limit or condition refuses, is written unless the database
  fails or the request runs out of time, as it can behind other changes. For a rename, that's only tested.
- A change or a rename that's refused writes nothing, and its handler answers 204 only if it was written.
- A rename changes just that name in the catalog. Every call to the operation follows, and keeps its
  step, its place and its settings. That its limits follow, and that no figure changes, are only tested.
- A rename never replaces an operation or merges two. `name_taken` is only given if both names are
  declared.
- The rows that are made for a change read back as the catalog that was checked, **if** the statements
  replace just the named operations' rows with them, and return each caller's by step and place.

**Counts and circles**
- Every declared call is followed, once. A `chain` has just the operations that its entry reaches.
- `runs` and `total_calls` multiply attempts along paths and add across them, exactly.
- An operation's figures are unbounded just if it's on a circle or leads to one. A `runs` is unbounded
  just if the request can go round a circle on its way there.
- Each operation that's on a circle is in exactly one reported circle, and no other is in any. A
  circle's members are just the operations that reach each other.

**Waits**
- `no_failure_ms` is the operation's own work, plus the slowest callee of each step. `worst_wait_ms` is
  its own work, plus the slowest call of each step with all of its timeouts and pauses.
  `worst_busy_ms` is the latest of that, and of when each call's last attempt can begin plus its
  callee's `worst_busy_ms`.
- A run that keeps to its declared work, attempts, timeouts and pauses answers within `worst_wait_ms`.
  Whenever one of its attempts begins, the callee's `worst_busy_ms` ends within the caller's.
- A call is listed as `impossible` just if its callee is on a circle or leads to one, or its timeout is
  under the callee's `no_failure_ms`. Any other is listed as `gives_up_early` just if its timeout is
  under the callee's `worst_wait_ms`. The impossible ones come first.
- If there's no timeout finding, every operation has figures, and none is busy past its worst wait.

**Lost keys**
- The list has each `drop`, each `new` in an operation that's called, and nothing else. Those that
  lead to money come first.
- A lost key has a `path_to_money` just if its callee moves money or leads to an operation that does.
  The path begins with that call, follows declared calls and ends at money, and none is shorter.

**Limits**
- A limit's figure is the one that the estimates give for the same catalog. For `max_runs`, that's the
  operation's largest `runs` in any chain, and is unbounded just if one of those is.
- A change other than a rename is only written if it removes no operation that has limits, and leaves
  no figure both over its limit and larger than it was. That's judged by the limits that were read once
  the lock was held.
- A rename by someone who isn't an admin is only written if its operation had no limits once the lock was
  held.
- `has_limits` is only given to a valid, safe change that removes an operation with limits, or renames one
  for someone who isn't an admin. `over_limit` is only given to one that removes none, and breaks a limit.
  Just the limits at fault are found, each with its true figures from before and after.

**Requests**
- A request for estimates, findings or limits waits its turn among the reports, and then loads the
  catalog at most once.
- Every route but `/healthz` asks for a token. Checking that token, and its role, is only tested.
- Operations, calls, limits and the list of accounts are only read in a transaction in which the token's
  check has already passed. That a read's transaction sees just one moment is only tested.

## What's checked as it runs
- A declaration's names and ranges are checked as it's read, from a request or from the database.
- Postgres refuses a call whose callee isn't declared, and a limit whose operation isn't. A stored
  catalog that isn't valid gets a 500. Nothing in the database keeps another program from storing an
  unsafe route, or one that breaks a limit.

## What's only tested
- **The SQL and the JSON,** where the proofs stop. Drawn series of changes, renames, conditions, limits and
  restarts go through the server and Postgres, and after each one every operation, `ETag` and report is
  compared with a model. That has five operations, and takes its figures from the proved functions.
- **That a report shows what was computed:** each figure under its own name, and `"unbounded"` where
  there's none. The claims above are about the functions that src/reports.stet calls.
- **That changes and renames take turns and are saved whole,** under races and simulated faults.
- **That a rename alters no figure or finding,** and so breaks no limit, on drawn catalogs. That it takes
  its limits along, and that it's never refused as invalid, even in a full catalog, are tested too.
- **That a limit stays on its name** until an admin changes it, and that changes to limits take turns
  with each other and with the catalog's. No more than 100 operations get limits, even in a race.
- **A limit's `route` and `circle`, and the order of limits,** against slow models on drawn catalogs.
- **That a report is of one catalog,** when it's read during a change.
- **Who may use each route,** by examples, and by a test that finds the routes for itself. It has
  reviewers try to change the catalog, and both them and engineers the accounts and limits.
- **That an ended token does nothing more,** on every route while a request is arriving, and in races
  with its changes. Nor is it shown a later change, wherever one of its reads is held up.
- **That conditions follow HTTP,** where a 412 comes among the refusals, and that just one of several
  edits with the same tag is saved, even on two copies.
- **That a route refuses the query parameters and conditions that it doesn't take,** by tests that find
  the routes for themselves. Another leaves out each field of a declaration.
- **That the `route` for an unsafe retry is a shortest one,** on drawn catalogs. A circle's needn't be.
  Slow models also check the refusals, counts, waits, circles and lost keys there, in case a claim says
  the wrong thing.
- **That a name is judged alike** by `PUT` and by `POST /changes`, on drawn names.
- **By examples:** a refusal's wording, its `total` and first ten, that a stored unsafe circle is still
  reported and can be mended, paging, a call's `step` number, and the rest of the order of lists.
- **Size:** test/largest.py runs the largest catalogs through two copies of the built server, and races
  changes against each other and against reports. One copy has 384 MB, and gets 100 reports at once.
  With 300 limits whose runs have thousands of digits, a change takes about 2 s and `GET /limits` about
  1 s, and the test allows ten. Other changes wait that long, as do requests on the change's core.
  A rename takes under a second, even if all 20,000 calls have to follow it.
