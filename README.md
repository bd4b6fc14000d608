# Retries All the Way Down

Three retries at each of four layers can turn one payment into 256 requests. This HTTP service finds that
out before a bank does. Engineers declare their operations, and the calls that each one makes, in one
shared *catalog*. The service works out how many calls a request can set off and how long it can take,
and shows callers that give up too early. It refuses any change that would let a retry charge a customer
twice. The catalog is kept in Postgres.

## Try it
You need `stet`, Postgres 14 or later, `openssl` and curl 7.82 or later. Paste this into a shell at the top
of the project. It starts the server on a development database in data/, declares three retries at each of
two layers, and asks what one payment can turn into.

```sh
stet build
export ADMIN_TOKEN=$(openssl rand -hex 16)
kit/bin/with-database tmp/main 2> server.log &
curl -fs --retry 60 --retry-delay 1 --retry-all-errors -o /dev/null 127.0.0.1:8080/healthz

api() { curl -sS -w '\n%{http_code}\n' -H "Authorization: Bearer $ADMIN_TOKEN" "127.0.0.1:8080$@"; }

api /changes --json '{"put": {
  "checkout": {"moves_money": false, "work_ms": 10,
    "steps": [[{"to": "gateway", "timeout_ms": 5000, "attempts": 4, "key": "new"}]]},
  "gateway": {"moves_money": false, "work_ms": 20,
    "steps": [[{"to": "nip.transfer", "timeout_ms": 2000, "attempts": 4, "key": "forward"}]]},
  "nip.transfer": {"moves_money": true, "work_ms": 800, "steps": []}}}'

api /estimates/checkout

api /findings/timeouts

api /operations/gateway -X PUT --json '{"moves_money": false, "work_ms": 20,
  "steps": [[{"to": "nip.transfer", "timeout_ms": 2000, "attempts": 1, "key": "new"}]]}'
```

The server prints `ready 8080`. Then each request prints its reply, which is wrapped here, and its status.
The first is saved, and only prints `204`. The estimate shows that one checkout can run `nip.transfer`
16 times:

```
{"operation":"checkout","total_calls":"20","no_failure_ms":"830","worst_wait_ms":"20010",
 "worst_busy_ms":"23030","chain":[
  {"operation":"checkout","moves_money":false,"runs":"1"},
  {"operation":"gateway","moves_money":false,"runs":"4"},
  {"operation":"nip.transfer","moves_money":true,"runs":"16"}]}
200
```

The finding shows that `checkout` gives up after 5000 ms, though `gateway` can take 8020:

```
{"total":1,"items":[{"problem":"gives_up_early","from":"checkout","step":1,
  "call":{"to":"gateway","timeout_ms":5000,"attempts":4,"backoff_ms":0,"key":"new"},
  "callee":{"operation":"gateway","total_calls":"4","no_failure_ms":"820","worst_wait_ms":"8020",
   "worst_busy_ms":"8020"}}]}
200
```

The last request has `gateway` make its own duplicate key, so it would charge again each time `checkout`
retries. That's refused, with the route that shows how:

```
{"error":"a retry could reach nip.transfer, which moves money, without its duplicate key",
 "code":"could_charge_twice","route":[
  {"from":"checkout","step":1,
   "call":{"to":"gateway","timeout_ms":5000,"attempts":4,"backoff_ms":0,"key":"new"}},
  {"from":"gateway","step":1,
   "call":{"to":"nip.transfer","timeout_ms":2000,"attempts":1,"backoff_ms":0,"key":"new"}}]}
409
```

Stop the server with `kill $!`. If it didn't start, server.log says why.

## Settings
| Variable | Meaning |
|-|-|
| `ADMIN_TOKEN` | The first admin's bearer token. It has to be a secret of at least 16 bytes, or the server doesn't start |
| `DATABASE_URL` | Your own Postgres database. Without it, `kit/bin/with-database` starts one for development |
| `HOST`, `PORT` | Where it listens, which is 127.0.0.1 and 8080 if they aren't set |
| `HOSTS` | The names that it answers to, which is optional |

Several copies can share a database. Only this service should have write access to it, since another
program could store a catalog that's unsafe or can't be read.

## Declaring an operation
An operation has `moves_money`, `work_ms` (its own time, apart from its calls) and `steps`. All three
are required, so one that makes no calls says `"steps": []`. Declaring it again replaces it whole. Steps
run in sequence, and each is a list of calls that run in parallel. A call has these fields:

| Field | Meaning |
|-|-|
| `to` | The operation that it calls, which has to be declared |
| `timeout_ms` | How long it waits for each attempt |
| `attempts` | How many it makes at most, counting the first |
| `backoff_ms` | The longest pause between two attempts, or 0 if it's left out |
| `key` | `forward` sends the duplicate key that the caller was given, if any. `new` makes one each time the caller runs, and keeps it for all of the call's attempts. `drop` sends none, or a different one on each attempt |

Outside callers are taken to send a key. A customer's own retries are only checked if they're declared
as an operation, such as a `customer` that calls `checkout` with several attempts.

Calls may form a *circle*, and going round one is a retry too. So a circle that moves money or leads to
it gets `could_charge_twice` unless it keeps one key. Every call on it, and from it to money, has to be
`forward`, and no route may arrive at it without a key, as one does after a `drop` with no later `new`.

## Figures
Figures are strings, since they can have thousands of digits. Each is exact, or is `"unbounded"`. An
operation's own figures are unbounded if it's on a circle or leads to one. A `runs` is only unbounded if
the request can go round a circle on its way there.

| Figure | For one run of the operation |
|-|-|
| `runs` | How often it can run each operation in its `chain`, which is all that it leads to |
| `total_calls` | The calls in its whole chain, if every attempt is used |
| `no_failure_ms` | Its time to answer through the whole chain, if nothing fails and no caller gives up |
| `worst_wait_ms` | Its time to answer if each of its attempts runs to its timeout, as when replies are lost |
| `worst_busy_ms` | The time until its whole chain has stopped, since a callee goes on after its caller gives up |

## Routes
Each route takes a bearer token. The roles are reviewer, engineer and admin, and each may do all that the
one before it may.

| Route | Role | What it does |
|-|-|-|
| `PUT`, `DELETE /operations/:name` | engineer | Declares, replaces or removes an operation |
| `POST /operations/:name/rename` | engineer | Gives it a new name: `{"to": name}` |
| `POST /changes` | engineer | Puts and removes several at once: `{"put": {name: operation}, "remove": [name]}` |
| `GET /operations`, `/operations/:name` | reviewer | Lists operations, or shows one as declared |
| `GET /estimates` | reviewer | Lists each operation's figures, with the most calls first |
| `GET /estimates/:name` | reviewer | Shows its figures and its `chain` |
| `GET /findings/timeouts` | reviewer | Lists calls that are `impossible` (the timeout is under the callee's `no_failure_ms`, or that's unbounded), then those where the caller `gives_up_early` (it's under the callee's `worst_wait_ms`) |
| `GET /findings/lost-keys` | reviewer | Lists calls that drop or replace the key, those with a `path_to_money` first |
| `GET /findings/circles` | reviewer | Lists the `members` of each circle |
| `GET /limits`, `/limits/:name` | reviewer | Lists limits, or explains one operation's. Those that are over come first |
| `PUT`, `DELETE /limits/:name` | admin | Replaces or removes an operation's limits |
| `GET`, `POST /accounts` | admin | Lists accounts, or adds `{"name": …, "role": …}` |
| `POST /accounts/:id/token`, `DELETE /accounts/:id` | admin | Gives an account a new token in place of any other, or removes it |
| `GET /healthz` | no token | Says that the server is up |

A saved change gets 204. If it has an `Idempotency-Key`, sending it again gets 204 and changes nothing.
A request for a token is the exception, and makes a new one each time.

A list has up to `limit` items, at most 100. Operations and accounts go on from `after`, which is the last
page's `next`, and estimates, findings and limits from an `offset`. Any other query parameter gets 400,
except on `/healthz`. NOTES.md has the order of refusals, the largest sizes and the finer rules.

## Editing what you fetched
The last edit wins, unless it has a condition. `GET /operations/:name` gives an `ETag`, which is a hash of
the declaration. Send it back in `If-Match`, and a `PUT`, a `DELETE` or a rename of that operation is only
saved if the declaration is still the same. `If-Match: *` only replaces, and `If-None-Match: *` only
declares anew. A failed condition gets 412 `precondition_failed`. Any other route that changes something
answers either header with 400.

## Limits
An admin can cap an operation's figures, and every change is then held to the caps. This gets 204:

```sh
api /limits/nip.transfer -X PUT --json '{"max_runs": 16}'
```

| Kind | Its figure |
|-|-|
| `max_runs` | The largest `runs` that the operation has in any one chain, including its own |
| `max_wait_ms` | Its `worst_wait_ms` |
| `max_busy_ms` | Its `worst_busy_ms` |

Each is a whole number from 1 to 1,000,000,000,000, and at most 100 operations have limits. A change
gets 409 `over_limit` just if it would leave a figure both over its limit and larger than it was, so a
team can work down to a new cap. The refusal has the `total` of limits at fault, and the first ten as
`broken`. An operation keeps its limits when it's replaced, and removing it gets 409 `has_limits`.

A limit is shown with its `operation`, `kind`, `allowed`, `figure` and `over`. In `broken` it also has
`was`, the figure before. There and in `GET /limits/:name` it has two more fields, which may be null:
- `route`, for a finite `max_runs`, shows where to cut. It begins at the first operation by name that
  nothing calls and whose chain has the figure, and has the largest product of attempts from there.
- `circle`, for an unbounded figure, has the members of the first reported circle that causes it.

## Renaming an operation
This gets 204 too:

```sh
api /operations/gateway/rename --json '{"to": "switch"}'
```

Every call to the operation follows, in its place and with its settings, and so do its limits. The old name
is left undeclared, and may be declared again as a new operation with no limits. If the new name is already
declared, the rename gets 409 `name_taken`. Only an admin can rename an operation that has limits, and an
engineer gets 409 `has_limits`.

## Warnings
- A limit doesn't cover a copy of its operation under another name, and holds nothing back while its
  figure is already unbounded.
- `max_wait_ms` can be met by giving up, so it takes `max_busy_ms` to cap the whole chain.
- Removing an admin doesn't end the tokens that they made for other accounts.
- Offsets shift when the catalog changes, so paging during a change can skip or repeat an item.
- A database from before limits opens with none, and a build from before limits then won't start on it.
  One that's already running goes on and ignores them, so stop those before you declare a limit.
- With 300 limits whose runs have thousands of digits, a change takes about 2 s and `GET /limits` about
  1 s. Other changes wait that long, as do requests on the change's core.

## What's proved
`stet prove` shows that these hold for every catalog. It takes on trust what Stet's libraries claim, as
for big integers, and only covers calls that return. The proofs stop at HTTP and at SQL, so "written" means
handed to the code that sends the SQL.

- **No change or rename is written that could charge twice,** by a retry or by a circle, on a route of any
  length. One that's refused for that has a real route that shows how.
- **A change or a rename is judged under one lock,** by the catalog and the limits that were read there.
  It's only written if it leaves a valid catalog, its condition holds, and it takes no limit off a name,
  unless it's an admin's rename. A change also leaves no figure both over its limit and larger than it was.
  Nothing else in the service writes to the catalog, and changes to limits take the same lock.
- **A refused change or rename writes nothing,** and 204 is only answered for one that's written. A change
  is only refused for a true reason, or because the database fails or the request runs out of time.
- **A rename changes just that name,** wherever it's written, and never replaces or merges operations.
- **The figures are exact,** and are unbounded just where "Figures" says. A run that keeps to its
  declaration answers within `worst_wait_ms`, and whenever it begins an attempt, the callee's
  `worst_busy_ms` ends within its own. A limit's figure is the one that the estimates give.
- **The findings list every short timeout, lost key and circle, and nothing else.** A `path_to_money` is
  a real and shortest one. If there's no timeout finding, no operation is busy past its worst wait.
- **Every route but `/healthz` asks for a token.** The catalog, the limits and the list of accounts are only
  read in a transaction in which the token's check has passed. A report waits its turn, and then loads
  what it needs in one transaction.
- **A change's rows read back as the catalog that was checked, if** the SQL replaces just the named
  operations' rows with them, and returns each caller's in order.

Names and ranges are checked as they're read, from a request or from the database, and a stored catalog
that isn't valid gets a 500. Postgres refuses a call or a limit whose operation isn't declared. Nothing
there keeps another program from storing an unsafe route, or one that breaks a limit.

## What's only tested
`stet test --scripts` runs these, most of them through the real server and Postgres.

- **HTTP and SQL.** That covers reading a request, what the statements lock, read and save, and how a
  figure or a refusal is shown. Drawn series of changes are compared with a model, which has five
  operations and takes its figures from the proved functions. Wording, paging, step numbers and most of
  the order of lists have only examples.
- **Checking tokens and roles,** including that an ended token does nothing more and is shown nothing later.
- **Races and faults.** Changes take turns and are saved whole, and a report sees just one moment.
- **Conditions and queries.** Reading the headers, making and comparing tags, the order of refusals, and
  refusing what a route doesn't take are all only tested.
- **Renames.** A rename alters no figure or finding, and takes its limits along. One that no rule refuses
  is saved, even in a full catalog.
- **Limits.** A limit stays until an admin changes it, and no more than 100 operations get them. A limit's
  `route` and `circle`, and the order of limits, are compared with slow models.
- **The searches.** That they end without a panic, and that an unsafe retry's `route` is a shortest one,
  are only tested. Slow models also check the proved answers, in case a claim says the wrong thing.
- **Size.** test/largest.py sends the largest catalogs through two copies of the built server, one of which
  has 384 MB. It allows ten seconds for a rename, or for a request under the most limits.
