// The routes that show reviewers what the catalog adds up to. Nothing here is stored, so a report
// is always of the catalog as it is.
import error
import format
import json { Json }
import server/http { Request }
import server/verbs { Verbs }
import ./access { Bearer, Reader }
import ./catalog { Link }
import ./circles
import ./counts
import ./estimates { Estimate }
import ./limits
import ./lost_keys
import ./operation { Name }
import ./timeouts
import ./turns
import ./views { ExplainedView, LimitView, Listing, Paging, explained_view, figure, limit_view }

pub fn add_routes(edit router: http.Router<Bearer>) {
  router.read("GET /estimates", list_estimates)
  router.read("GET /estimates/:name", show_chain)
  router.read("GET /findings/circles", list_circles)
  router.read("GET /findings/timeouts", list_timeouts)
  router.read("GET /findings/lost-keys", list_lost_keys)

  // These can take a second, and a busy server wouldn't let them go past the usual limit.
  router.with(http.Options { cpu: limits.measuring_time }, group => {
    group.read("GET /limits", list_limits)
    group.read("GET /limits/:name", show_limits)
  })
}

data EstimateView is Json {
  operation: Name,
  total_calls: Text,
  no_failure_ms: Text,
  worst_wait_ms: Text,
  worst_busy_ms: Text,
}

fn estimate_view(name: Name, known: Map<Name, Estimate>) -> EstimateView {
  found = known.get(name)
  EstimateView {
    operation: name,
    total_calls: figure(found?.total_calls),
    no_failure_ms: figure(found?.no_failure_ms),
    worst_wait_ms: figure(found?.worst_wait_ms),
    worst_busy_ms: figure(found?.worst_busy_ms),
  }
}

// The largest floods come first.
fn list_estimates(reader: Reader, request: Request, paging: Paging) -> Listing<EstimateView> {
  turns.with_catalog(reader, request, catalog => {
    known = estimates.estimate_all(catalog)
    var names = catalog.operations.keys()
    names.sort_with((a, b) => makes_more_calls(a, b, known))
    paging.of(names, name => estimate_view(name, known))
  })
}

fn makes_more_calls(a: Name, b: Name, known: Map<Name, Estimate>) -> Bool {
  of_b = known.get(b) else return false
  of_a = known.get(a) else return true
  of_a.total_calls.compare(of_b.total_calls) > 0
}

data Reached is Json { operation: Name, moves_money: Bool, runs: Text }
data ChainView is Json { estimate: format.Flat<EstimateView>, chain: List<Reached> }

fn show_chain(reader: Reader, request: Request, name: Name) -> ChainView {
  turns.with_catalog(reader, request, catalog => {
    if not catalog.operations.has(name) { fail error.not_found() }
    found = counts.count_from(catalog, name)
    ChainView {
      estimate: format.Flat(estimate_view(name, estimates.estimate_all(catalog))),
      chain: found.reached.map(operation => Reached {
        operation,
        moves_money: catalog.moves_money(operation),
        runs: figure(found.runs.get(operation)),
      }),
    }
  })
}

data CircleView is Json { members: List<Name> }

fn list_circles(reader: Reader, request: Request, paging: Paging) -> Listing<CircleView> {
  turns.with_catalog(
    reader,
    request,
    catalog => paging.of(circles.find(catalog), members => CircleView { members }),
  )
}

data TimeoutView is Json {
  problem: timeouts.Problem,
  link: format.Flat<Link>,
  callee: EstimateView,
}

fn list_timeouts(reader: Reader, request: Request, paging: Paging) -> Listing<TimeoutView> {
  turns.with_catalog(reader, request, catalog => {
    known = estimates.estimate_all(catalog)
    paging.of(timeouts.find(catalog, known), found => TimeoutView {
      problem: found.problem,
      link: format.Flat(found.link),
      callee: estimate_view(found.link.call.to, known),
    })
  })
}

data LostKeyView { link: format.Flat<Link>, path_to_money: List<Name>? }
LostKeyView is Json { writes_null = true }

fn list_lost_keys(reader: Reader, request: Request, paging: Paging) -> Listing<LostKeyView> {
  turns.with_catalog(reader, request, catalog => {
    lost = lost_keys.find(catalog)
    paging.of(lost.links, link => LostKeyView {
      link: format.Flat(link),
      path_to_money: lost.path_to_money(link),
    })
  })
}

fn list_limits(reader: Reader, request: Request, paging: Paging) -> Listing<LimitView> {
  turns.with_limits(reader, request, (catalog, declared) => {
    paging.of(limits.measure(catalog, declared), limit_view)
  })
}

data LimitsView is Json { items: List<ExplainedView> }

fn show_limits(reader: Reader, request: Request, name: Name) -> LimitsView {
  turns.with_limits(reader, request, (catalog, declared) => {
    own = declared.filter(limit => limit.operation == name)
    if own.is_empty() { fail error.not_found() }
    LimitsView { items: limits.measure(catalog, own).map(item => explained_view(catalog, item)) }
  })
}
