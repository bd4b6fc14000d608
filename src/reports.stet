// The handlers that show reviewers what the catalog adds up to. Nothing here is stored, so a report
// is always of the catalog as it is.
import error
import format
import json { Json }
import server/http { Request }
import ./access { Reader }
import ./catalog { Link }
import ./circles
import ./counts
import ./estimates { Estimate }
import ./lost_keys
import ./operation { Name }
import ./timeouts
import ./turns
import ./views { Listing, Paging, figure }

pub data EstimateView is Json {
  operation: Name,
  total_calls: Text,
  no_failure_ms: Text,
  worst_wait_ms: Text,
  worst_busy_ms: Text,
}

fn estimate_view(name: Name, known: Map<Name, Estimate>) -> EstimateView {
  found = known.get(name)
  EstimateView {
    operation: name,
    total_calls: figure(found?.total_calls),
    no_failure_ms: figure(found?.no_failure_ms),
    worst_wait_ms: figure(found?.worst_wait_ms),
    worst_busy_ms: figure(found?.worst_busy_ms),
  }
}

// The largest floods come first.
pub fn list_estimates(reader: Reader, request: Request, paging: Paging) -> Listing<EstimateView> {
  turns.with_catalog(reader, request, catalog => {
    known = estimates.estimate_all(catalog)
    var names = catalog.operations.keys()
    names.sort_with((a, b) => makes_more_calls(a, b, known))
    paging.of(names, name => estimate_view(name, known))
  })
}

fn makes_more_calls(a: Name, b: Name, known: Map<Name, Estimate>) -> Bool {
  of_b = known.get(b) else return false
  of_a = known.get(a) else return true
  of_a.total_calls.compare(of_b.total_calls) > 0
}

pub data Reached is Json { operation: Name, moves_money: Bool, runs: Text }
pub data ChainView is Json { estimate: format.Flat<EstimateView>, chain: List<Reached> }

pub fn show_chain(reader: Reader, request: Request, name: Name) -> ChainView {
  turns.with_catalog(reader, request, catalog => {
    if not catalog.operations.has(name) { fail error.not_found() }
    found = counts.count_from(catalog, name)
    ChainView {
      estimate: format.Flat(estimate_view(name, estimates.estimate_all(catalog))),
      chain: found.reached.map(operation => Reached {
        operation,
        moves_money: catalog.moves_money(operation),
        runs: figure(found.runs.get(operation)),
      }),
    }
  })
}

pub data CircleView is Json { members: List<Name> }

pub fn list_circles(reader: Reader, request: Request, paging: Paging) -> Listing<CircleView> {
  turns.with_catalog(
    reader,
    request,
    catalog => paging.of(circles.find(catalog), members => CircleView { members }),
  )
}

pub data TimeoutView is Json {
  problem: timeouts.Problem,
  link: format.Flat<Link>,
  callee: EstimateView,
}

pub fn list_timeouts(reader: Reader, request: Request, paging: Paging) -> Listing<TimeoutView> {
  turns.with_catalog(reader, request, catalog => {
    known = estimates.estimate_all(catalog)
    paging.of(timeouts.find(catalog, known), found => TimeoutView {
      problem: found.problem,
      link: format.Flat(found.link),
      callee: estimate_view(found.link.call.to, known),
    })
  })
}

pub data LostKeyView { link: format.Flat<Link>, path_to_money: List<Name>? }
pub LostKeyView is Json { writes_null = true }

pub fn list_lost_keys(reader: Reader, request: Request, paging: Paging) -> Listing<LostKeyView> {
  turns.with_catalog(reader, request, catalog => {
    lost = lost_keys.find(catalog)
    paging.of(lost.links, link => LostKeyView {
      link: format.Flat(link),
      path_to_money: lost.path_to_money(link),
    })
  })
}
