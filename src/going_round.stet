// Going round a circle is a retry, so a circle that leads to money has to keep one key.
part of duplicate_key

// ## The rule

pub spec fn is_on_unsafe_circle(catalog: Catalog, member: Name) -> Bool {
  is_on_circle(catalog, member)
    and leads_to_money(catalog, member)
    and not one_key_survives(catalog, member)
}

spec fn one_key_survives(catalog: Catalog, member: Name) -> Bool {
  (every link in catalog.links {
    if reaches(catalog, member, link.from)
        and (reaches(catalog, link.call.to, member) or leads_to_money(catalog, link.call.to)) {
      link.call.key == :forward
    }
  }) and every route: Route { not arrives_without_key(catalog, route.links, member) }
}

spec fn arrives_without_key(catalog: Catalog, route: [Link], name: Name) -> Bool {
  route.size > 0
    and catalog.is_route(route)
    and route[route.size - 1].call.to == name
    and not sends_key(route, route.size - 1)
}

spec fn shows_unsafe_circle(catalog: Catalog, route: [Link]) -> Bool {
  route.size > 0
    and catalog.is_route(route)
    and catalog.moves_money(route[route.size - 1].call.to)
    and any at in 0..route.size {
      is_on_unsafe_circle(catalog, route[at].from) and round_loses_key(route, at)
    }
}

// Whether the route comes back to this call's caller, and no key survives from there to its end.
spec fn round_loses_key(route: [Link], at: Int) -> Bool {
  0 <= at < route.size
    and (any back in at..route.size { route[back].call.to == route[at].from })
    and not (sends_key(route, at - 1)
      and every later in at..route.size { route[later].call.key == :forward })
}

// ## The harm that the rule prevents

// Which key a request has after the route's first `count` calls. The outside caller's is 0, and the
// one that the nth call makes is n.
spec fn key_after(route: [Link], count: Int) -> Int? {
  if not 0 < count <= route.size { return 0 }
  match route[count - 1].call.key {
    :new => count
    :drop => none
    :forward => key_after(route, count - 1)
  }
}

spec fn final_key(route: [Link]) -> Int? { key_after(route, route.size) }

// In a catalog that's accepted, a request brings a key to the circle, and pays under that key
// whether or not it goes round first. `round` may go round any number of times.
pub proof fn going_round_pays_under_one_key(
  catalog: Catalog,
  approach: [Link],
  round: [Link],
  onward: [Link],
  entry: Name,
  member: Name,
  end: Name,
) {
  require unsafe_route(catalog) is none
  require joins(catalog, approach, entry, member)
  require round.size > 0, joins(catalog, round, member, member)
  require joins(catalog, onward, member, end), catalog.moves_money(end)
  claim final_key(approach) is not none
  claim final_key(approach + onward) == final_key(approach)
  claim final_key(approach + round + onward) == final_key(approach)

  safe_circle_keeps_key(catalog, Route { links: approach }, round, onward, member, end)
  has_key_if_sent(approach, approach.size)
  key_is_forwarded(approach, approach + onward, approach.size + onward.size)
  key_is_forwarded(approach, approach + round + onward, approach.size + round.size + onward.size)
}

proof fn has_key_if_sent(route: [Link], count: Int) {
  require 0 <= count <= route.size
  claim (key_after(route, count) is not none) == sends_key(route, count - 1)

  if count > 0 { has_key_if_sent(route, count - 1) }
}

proof fn key_is_forwarded(begun: [Link], route: [Link], count: Int) {
  require 0 <= count <= route.size, begun.size <= route.size
  require route[..begun.size] == begun, forwards(route[begun.size..])
  claim key_after(route, count) == key_after(begun, min(count, begun.size))

  if count > 0 { key_is_forwarded(begun, route, count - 1) }
}

// ## The search

// The route goes once round the circle, and on to money. If the key is lost before the circle, it
// begins with the call that drops it.
fn route_round_unsafe_circle(catalog: Catalog, from_outside: Search) -> List<Link>? {
  proved require every start in from_outside.starts { start.arrival == :keyed }
  proved require is_complete(catalog, from_outside.visited)
  proved require charges_once(catalog, from_outside.visited)
  claim if result is none {
    every name: Name { not is_on_unsafe_circle(catalog, name) }
  }

  claim if result is some(route) { shows_unsafe_circle(catalog, route) }

  from_circles = search_from_circles(catalog, from_outside.visited)
  end = from_circles.double_charge(catalog) else {
    prove every name: Name { not is_on_unsafe_circle(catalog, name) } by {
      circle_is_safe(catalog, from_outside.visited, from_circles.visited, name)
    }

    return none
  }

  (member, onward) = from_circles.route_to(catalog, end)
  approach: List<Link> = if member.arrival == :duplicated {
    way_without_key(catalog, from_outside, member.name)
  } else {
    []
  }

  round = way_round(catalog, member.name)
  proof forwarding_keeps_key(onward, onward.size)
  proof parts_show_unsafe_circle(catalog, approach, round, onward, member.name, end.name)
  approach + round + onward
}

// Takes each member of a circle to get copies of a request, as if its caller had retried.
fn search_from_circles(catalog: Catalog, from_outside: Set<Visit>) -> Search {
  claim every start in result.starts {
    is_on_circle(catalog, start.name) and start.arrival is :repeated | :duplicated
  }

  claim has_every_circle(catalog, from_outside, result.visited)

  search(catalog, circles.all_members(catalog).map(member => come_round(from_outside, member)))
}

fn come_round(from_outside: Set<Visit>, name: Name) -> Visit {
  is_keyless = from_outside.has(Visit { name, arrival: :keyless })
  Visit { name, arrival: if is_keyless { :duplicated } else { :repeated } }
}

fn way_without_key(catalog: Catalog, from_outside: Search, name: Name) -> List<Link> {
  proved require every start in from_outside.starts { start.arrival == :keyed }
  claim arrives_without_key(catalog, result, name)

  (_, route) = from_outside.route_to(catalog, Visit { name, arrival: :keyless })
  proof arrival_follows_rule(route, route.size)
  route
}

fn way_round(catalog: Catalog, member: Name) -> List<Link> {
  claim result.size > 0 and joins(catalog, result, member, member)

  // No call changes this arrival, so any way round comes back to the same visit.
  start = Visit { name: member, arrival: :duplicated }
  from_member = search(catalog, [start])
  (before, last) = first_ways(catalog, from_member.visited.keys()).get(start)
    else panic("a circle leads back to its member")
  from_member.route_to(catalog, before).1 + [last]
}

// ## Why a circle that's found is unsafe

proof fn forwarding_keeps_key(route: [Link], count: Int) {
  require 0 <= count <= route.size
  claim if forwards(route) { arrival_after(:repeated, route, count) == :repeated }

  if count > 0 { forwarding_keeps_key(route, count - 1) }
}

spec fn forwards(route: [Link]) -> Bool {
  every link in route { link.call.key == :forward }
}

proof fn parts_show_unsafe_circle(
  catalog: Catalog,
  approach: [Link],
  round: [Link],
  onward: [Link],
  member: Name,
  end: Name,
) {
  require round.size > 0, joins(catalog, round, member, member)
  require joins(catalog, onward, member, end), catalog.moves_money(end)
  require arrives_without_key(catalog, approach, member)
    or (approach.size == 0 and not forwards(onward))
  claim shows_unsafe_circle(catalog, approach + round + onward)

  spec route = approach + round + onward
  prove is_on_unsafe_circle(catalog, member) by {
    safe_circle_keeps_key(catalog, Route { links: approach }, round, onward, member, end)
  }

  // The way round begins where the approach ends.
  prove round_loses_key(route, approach.size)
}

proof fn safe_circle_keeps_key(
  catalog: Catalog,
  approach: Route,
  round: [Link],
  onward: [Link],
  member: Name,
  end: Name,
) {
  require round.size > 0, joins(catalog, round, member, member)
  require joins(catalog, onward, member, end), catalog.moves_money(end)
  claim is_on_unsafe_circle(catalog, member)
    or (forwards(round)
      and forwards(onward)
      and not arrives_without_key(catalog, approach.links, member))

  reach.route_reaches(catalog, Route { links: onward }, member, end)
  reach.calls_are_on_the_way(catalog, round, member, member)
  reach.calls_are_on_the_way(catalog, onward, member, end)
}

// ## Why no unsafe circle is missed

spec fn has_every_circle(catalog: Catalog, from_outside: Set<Visit>, visited: Set<Visit>) -> Bool {
  is_closed(catalog, visited) and every name: Name {
    if is_on_circle(catalog, name) { visited.has(come_round(from_outside, name)) }
  }
}

proof fn circle_is_safe(
  catalog: Catalog,
  from_outside: Set<Visit>,
  visited: Set<Visit>,
  member: Name,
) {
  require is_complete(catalog, from_outside), charges_once(catalog, from_outside)
  require has_every_circle(catalog, from_outside, visited), charges_once(catalog, visited)
  claim not is_on_unsafe_circle(catalog, member)

  if is_on_circle(catalog, member) and leads_to_money(catalog, member) {
    duplicates_miss_money(catalog, from_outside, member)
    duplicates_miss_money(catalog, visited, member)
    prove every route: Route { not arrives_without_key(catalog, route.links, member) } by {
      keyless_end_is_visited(catalog, from_outside, route.links, member)
    }

    prove every link in catalog.links {
      if reaches(catalog, member, link.from) and link.call.key != :forward {
        not reaches(catalog, link.call.to, member) and not leads_to_money(catalog, link.call.to)
      }
    } by {
      copies_spread(catalog, visited, member, link.from)

      // Copies reach this call, which makes duplicates of them.
      prove gets_duplicates(visited, link.call.to)
      copies_spread(catalog, visited, link.call.to, member)
      duplicates_miss_money(catalog, visited, link.call.to)
    }
  }
}

proof fn keyless_end_is_visited(catalog: Catalog, visited: Set<Visit>, route: [Link], name: Name) {
  require is_complete(catalog, visited)
  claim if arrives_without_key(catalog, route, name) {
    visited.has(Visit { name, arrival: :keyless }) or gets_duplicates(visited, name)
  }

  if arrives_without_key(catalog, route, name) {
    route_is_visited(catalog, visited, route, route.size)
    arrival_follows_rule(route, route.size)
  }
}

spec fn gets_duplicates(visited: Set<Visit>, name: Name) -> Bool {
  visited.has(Visit { name, arrival: :duplicated })
}

spec fn gets_copies(visited: Set<Visit>, name: Name) -> Bool {
  visited.has(Visit { name, arrival: :repeated }) or gets_duplicates(visited, name)
}

spec fn passes_copies(visited: Set<Visit>, from: Name, to: Name) -> Bool {
  (if gets_copies(visited, from) { gets_copies(visited, to) })
    and if gets_duplicates(visited, from) { gets_duplicates(visited, to) }
}

proof fn duplicates_miss_money(catalog: Catalog, visited: Set<Visit>, name: Name) {
  require is_closed(catalog, visited), charges_once(catalog, visited)
  claim not (gets_duplicates(visited, name) and leads_to_money(catalog, name))

  prove every end: Name {
    if reaches(catalog, name, end) { passes_copies(visited, name, end) }
  } by {
    copies_spread(catalog, visited, name, end)
  }
}

proof fn copies_spread(catalog: Catalog, visited: Set<Visit>, from: Name, to: Name) {
  require is_closed(catalog, visited)
  claim if reaches(catalog, from, to) { passes_copies(visited, from, to) }

  prove every route: Route {
    if joins(catalog, route.links, from, to) { passes_copies(visited, from, to) }
  } by {
    copies_follow_route(catalog, visited, route.links, from, to)
  }
}

proof fn copies_follow_route(
  catalog: Catalog,
  visited: Set<Visit>,
  route: [Link],
  from: Name,
  to: Name,
) {
  require is_closed(catalog, visited), joins(catalog, route, from, to)
  claim passes_copies(visited, from, to)
  decreases route.size

  if route.size > 0 {
    copies_follow_route(catalog, visited, route[1..], route[0].call.to, to)
  }
}
