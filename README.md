# Retries All the Way Down

An HTTP service on Postgres that follows declared calls between payment systems, to expose
multiplying retries, impossible timeouts and routes that could charge a customer twice.

## Running it

    stet build
    export ADMIN_TOKEN=$(openssl rand -hex 16)
    kit/bin/with-database tmp/main &

That serves http://127.0.0.1:8080 on a development database, which needs Postgres 14 or later to be
installed. To use your own, set `DATABASE_URL`. `HOST`, `PORT` and `HOSTS` (the names that it answers
to) are optional. Several copies can share a database.

Declare three retries at each of two layers, and see what one payment can turn into:

    api() { path=$1; shift; curl -s "127.0.0.1:8080$path" -H "Authorization: Bearer $ADMIN_TOKEN" "$@"; }

    api /changes --json '{"put": {
      "checkout": {"moves_money": false, "work_ms": 10,
        "steps": [[{"to": "gateway", "timeout_ms": 5000, "attempts": 4, "key": "new"}]]},
      "gateway": {"moves_money": false, "work_ms": 20,
        "steps": [[{"to": "nip.transfer", "timeout_ms": 2000, "attempts": 4, "key": "forward"}]]},
      "nip.transfer": {"moves_money": true, "work_ms": 800}}}'

    api /estimates/checkout    # nip.transfer can run 16 times
    api /findings/timeouts     # checkout gives up at 5000 ms, and gateway can take 8020

A gateway that makes its own key would charge again each time checkout retries, so this gets a 409
with the code `could_charge_twice`, and the `route` that shows how:

    api /operations/gateway -X PUT --json '{"moves_money": false, "work_ms": 20,
      "steps": [[{"to": "nip.transfer", "timeout_ms": 2000, "attempts": 1, "key": "new"}]]}'

## Declaring an operation
An operation has `moves_money`, `work_ms` (its own time, apart from its calls) and `steps`. Steps run
in sequence, and each is a list of calls that run in parallel. A call has:

| Field | Meaning |
|-|-|
| `to` | The operation that it calls, which has to be declared |
| `timeout_ms` | How long it waits for each attempt |
| `attempts` | How many it makes at most, counting the first |
| `backoff_ms` | The longest pause between two attempts, or 0 if it's left out |
| `key` | `forward` sends the duplicate key that the caller was given, if any. `new` makes one each time the caller runs, and keeps it for all of the call's attempts. `drop` sends none, or a different one on each attempt |

## Routes
Each takes a bearer token. The roles are reviewer, engineer and admin, and each may do all that the
one before it may. `ADMIN_TOKEN` is an admin's.

| Route | Role | What it does |
|-|-|-|
| `PUT`, `DELETE /operations/:name` | engineer | Declares, replaces or removes an operation |
| `POST /changes` | engineer | Does several at once: `{"put": {name: operation}, "remove": [name]}` |
| `GET /operations`, `/operations/:name` | reviewer | Lists operations, or shows one as declared |
| `GET /estimates` | reviewer | Each operation's figures, with the most calls first |
| `GET /estimates/:name` | reviewer | Its figures, and how often one request `runs` each operation in its `chain` |
| `GET /findings/timeouts` | reviewer | Calls that are `impossible` (under the callee's `no_failure_ms`), then those where the caller `gives_up_early` (under its `worst_wait_ms`) |
| `GET /findings/lost-keys` | reviewer | Calls that drop or replace the key, those with a `path_to_money` first |
| `GET /findings/circles` | reviewer | The `members` of each circular chain |
| `GET`, `POST /accounts` | admin | Lists accounts, or adds `{"name": …, "role": …}` |
| `POST /accounts/:id/token`, `DELETE /accounts/:id` | admin | Replaces an account's token, or removes it |
| `GET /healthz` | no token | Says that the server is up |

A saved change gets 204, and may carry an `Idempotency-Key`. A list has up to `limit` items, at most
100. Operations and accounts go on from `after`, which is the last page's `next`, and estimates and
findings from an `offset`.

Figures are strings, since they can have thousands of digits. Each is exact, or is `"unbounded"`
because of a circle.

| Figure | For one run of the operation |
|-|-|
| `total_calls` | The calls in its whole chain, if every attempt is used |
| `no_failure_ms` | Its time to answer through the whole chain, if nothing fails and no caller gives up |
| `worst_wait_ms` | Its time to answer if each of its attempts runs to its timeout, as when replies are lost |
| `worst_busy_ms` | The time until its whole chain has stopped, since a callee goes on after its caller gives up |

## What's proved
- A change is only written after the catalog has been locked and read, the change has been applied to
  what was read, and the search for an unsafe route has found none. No route can write another way.
- If that search finds nothing, no route of any length lets a retry reach a money-moving operation
  without one key surviving from the retry on. If it returns a route, that route is real and does so.
- Every declared call is followed, once, and every callee is declared.
- Each finite `runs` and `total_calls` multiplies attempts along paths and adds across them, exactly.
- No member of a circle gets a finite figure, nor does an operation that calls into one. Nothing that
  a request reaches through a circle gets a finite `runs`.
- Each finite `worst_wait_ms` is the operation's own work, plus the slowest call of each step with all
  of its timeouts and pauses.
- Given the callee's figures, a call is among the timeout findings just if its timeout is under them.

## What's only tested
- Against slow models, on generated catalogs: that a figure is finite wherever no circle is involved,
  `no_failure_ms` and `worst_busy_ms`, the members of circles, and the paths that lose the key.
- By examples: which of the two timeout problems is named, the order of lists, the JSON that's sent,
  and who may use each route.
- On Postgres: that what's stored is what was checked, and that changes take turns and are saved
  whole, under races and simulated faults. test/largest.py runs the largest catalogs through two
  copies of the built server.
