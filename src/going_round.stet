// Going round a circle is a retry, so a circle that leads to money has to keep one key.
part of duplicate_key

// ## The rule

pub spec fn is_on_unsafe_circle(catalog: Catalog, member: Name) -> Bool {
  is_on_circle(catalog, member)
    and leads_to_money(catalog, member)
    and not one_key_survives(catalog, member)
}

spec fn one_key_survives(catalog: Catalog, member: Name) -> Bool {
  (every link in catalog.links {
    if reaches(catalog, member, link.from)
        and (reaches(catalog, link.call.to, member) or leads_to_money(catalog, link.call.to)) {
      link.call.key == :forward
    }
  }) and every route: Route { not arrives_without_key(catalog, route.links, member) }
}

spec fn arrives_without_key(catalog: Catalog, route: [Link], name: Name) -> Bool {
  route.size > 0
    and catalog.is_route(route)
    and route[route.size - 1].call.to == name
    and not sends_key(route, route.size - 1)
}

spec fn shows_unsafe_circle(catalog: Catalog, route: [Link]) -> Bool {
  route.size > 0
    and catalog.is_route(route)
    and catalog.moves_money(route[route.size - 1].call.to)
    and any at in 0..route.size {
      is_on_unsafe_circle(catalog, route[at].from) and round_loses_key(route, at)
    }
}

// Whether the route comes back to this call's caller, and no key survives from there to its end.
spec fn round_loses_key(route: [Link], at: Int) -> Bool {
  0 <= at < route.size
    and (any back in at..route.size { route[back].call.to == route[at].from })
    and not (sends_key(route, at - 1)
      and every later in at..route.size { route[later].call.key == :forward })
}

// ## The search

// Takes each member of a circle to get copies of a request, as if its caller retried, and follows
// those to money.
fn route_round_unsafe_circle(catalog: Catalog, from_outside: Search) -> List<Link>? {
  from_circles = search(catalog, circles.all_members(catalog).map(name => Visit {
    name,
    arrival: if from_outside.visited.has(keyless(name)) { :duplicated } else { :repeated },
  }))

  end = try from_circles.double_charge(catalog)
  (member, onward) = from_circles.route_to(catalog, end)
  approach: List<Link> = if member.arrival == :duplicated {
    from_outside.route_to(catalog, keyless(member.name)).1
  } else {
    []
  }

  approach + way_round(catalog, member.name) + onward
}

fn keyless(name: Name) -> Visit { Visit { name, arrival: :keyless } }

fn way_round(catalog: Catalog, member: Name) -> List<Link> {
  // No call changes this arrival, so any way round comes back to the same visit.
  start = Visit { name: member, arrival: :duplicated }
  from_member = search(catalog, [start])
  (before, last) = first_ways(catalog, from_member.visited.keys()).get(start)
    else panic("a circle leads back to its member")
  from_member.route_to(catalog, before).1 + [last]
}
