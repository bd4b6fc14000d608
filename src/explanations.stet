// Shows what makes a figure what it is: the route with the most attempts, or a circle.
import big { Integer }
import json { Json }
import ./call_order
import ./catalog { Catalog, Link }
import ./circles
import ./limits { Limit, Measured }
import ./most_runs
import ./operation { Name }
import ./walks

pub data Explanation { route: List<Link>? = none, circle: List<Name>? = none }
pub Explanation is Json { writes_null = true }

// The item has to have been measured in this catalog.
pub fn explain(catalog: Catalog, item: Measured) -> Explanation {
  if item.figure is none {
    return Explanation { circle: circle_behind(catalog, item.limit) }
  }

  if item.limit.kind != :max_runs { return Explanation {} }

  target = item.limit.operation
  Explanation { route: heaviest_route(catalog, most_runs.busiest_entry(catalog, target), target) }
}

// A circle above an operation multiplies its runs, and one below it keeps it waiting.
fn circle_behind(catalog: Catalog, limit: Limit) -> List<Name> {
  related = match limit.kind {
    :max_runs => walks.leading_to(catalog, limit.operation)
    :max_wait_ms | :max_busy_ms => walks.reached_from(catalog, [limit.operation])
  }

  circles.find(catalog).first_where(members => related.has(members[0]))
    else panic("only a circle makes a figure unbounded")
}

// The route with the largest product of attempts. No circle may lead to the target.
fn heaviest_route(catalog: Catalog, entry: Name, target: Name) -> List<Link> {
  var products = Map.of_pairs([(target, Integer.from_int(1))]), first_calls = Map<Name, Link>()
  for name in call_order.callees_first(catalog) {
    for link in catalog.links_from(name) {
      product = (products.get(link.call.to) else continue).mul_int(link.call.attempts)
      if products.get(name) is some(best) and best.compare(product) >= 0 { continue }
      products[name] = product
      first_calls[name] = link
    }
  }

  var route = List<Link>(), at = entry
  while at != target {
    route.push(first_calls[at])
    at = first_calls[at].call.to
  }

  route
}
