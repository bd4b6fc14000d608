// The words in which claims say where calls lead. None of this is compiled.
import ./catalog { Catalog, Link }
import ./operation { Name }

// Unlike a list that code can hold, this can be of any length.
pub spec data Route { links: List<Link> }

pub spec fn joins(catalog: Catalog, route: [Link], from: Name, to: Name) -> Bool {
  catalog.is_route(route)
    and if route.size == 0 {
      from == to
    } else {
      route[0].from == from and route[route.size - 1].call.to == to
    }
}

// Every operation reaches itself, with no calls.
pub spec fn reaches(catalog: Catalog, from: Name, to: Name) -> Bool {
  opaque
  any route: Route { joins(catalog, route.links, from, to) }
}

pub spec fn is_reached(catalog: Catalog, starts: [Name], name: Name) -> Bool {
  any start in starts { reaches(catalog, start, name) }
}

// Whether no call leaves the set.
pub spec fn is_closed(catalog: Catalog, reached: Set<Name>) -> Bool {
  every link in catalog.links {
    if reached.has(link.from) { reached.has(link.call.to) }
  }
}

pub spec fn leads_to_money(catalog: Catalog, name: Name) -> Bool {
  any end: Name { reaches(catalog, name, end) and catalog.moves_money(end) }
}

pub spec fn is_on_circle(catalog: Catalog, name: Name) -> Bool {
  any link in catalog.links { link.from == name and reaches(catalog, link.call.to, name) }
}

pub spec fn leads_to_circle(catalog: Catalog, name: Name) -> Bool {
  any member: Name {
    reaches(catalog, name, member) and is_on_circle(catalog, member)
  }
}

// Whether a request to `entry` can go round a circle on its way to this operation.
pub spec fn is_past_circle(catalog: Catalog, entry: Name, name: Name) -> Bool {
  any member: Name {
    reaches(catalog, entry, member)
      and is_on_circle(catalog, member)
      and reaches(catalog, member, name)
  }
}

// ## Lemmas

pub proof fn route_reaches(catalog: Catalog, route: Route, from: Name, to: Name) {
  require joins(catalog, route.links, from, to)
  claim reaches(catalog, from, to)
}

pub proof fn reaches_itself(catalog: Catalog, name: Name) {
  claim reaches(catalog, name, name)

  route_reaches(catalog, Route { links: [] }, name, name)
}

pub proof fn link_reaches(catalog: Catalog, link: Link) {
  claim if catalog.links.has(link) { reaches(catalog, link.from, link.call.to) }

  if catalog.links.has(link) {
    route_reaches(catalog, Route { links: [link] }, link.from, link.call.to)
  }
}

pub proof fn every_link_reaches(catalog: Catalog) {
  claim every link in catalog.links { reaches(catalog, link.from, link.call.to) } by {
    link_reaches(catalog, link)
  }
}

pub proof fn reaches_through(catalog: Catalog, from: Name, middle: Name, to: Name) {
  claim if reaches(catalog, from, middle) and reaches(catalog, middle, to) {
    reaches(catalog, from, to)
  }

  prove every first: Route {
    every second: Route {
      if joins(catalog, first.links, from, middle) and joins(catalog, second.links, middle, to) {
        reaches(catalog, from, to)
      }
    }
  } by {
    routes_join(catalog, first.links, second.links, from, middle, to)
  }
}

proof fn routes_join(
  catalog: Catalog,
  first: [Link],
  second: [Link],
  from: Name,
  middle: Name,
  to: Name,
) {
  require joins(catalog, first, from, middle), joins(catalog, second, middle, to)
  claim joins(catalog, first + second, from, to)
}

pub proof fn calls_are_on_the_way(catalog: Catalog, route: [Link], from: Name, to: Name) {
  require joins(catalog, route, from, to)
  claim every at in 0..route.size {
    reaches(catalog, from, route[at].from) and reaches(catalog, route[at].call.to, to)
  } by {
    route_reaches(catalog, Route { links: route[..at] }, from, route[at].from)
    route_reaches(catalog, Route { links: route[at + 1..] }, route[at].call.to, to)
  }
}

pub proof fn has_first_call(catalog: Catalog, from: Name, to: Name) {
  claim if from != to and reaches(catalog, from, to) {
    any link in catalog.links { link.from == from and reaches(catalog, link.call.to, to) }
  }

  prove every route: Route {
    if from != to and joins(catalog, route.links, from, to) {
      any link in catalog.links { link.from == from and reaches(catalog, link.call.to, to) }
    }
  } by {
    route_reaches(catalog, Route { links: route.links[1..] }, route.links[0].call.to, to)
  }
}

pub proof fn leads_to_circle_by_a_callee(catalog: Catalog, name: Name) {
  claim leads_to_circle(catalog, name)
    == any link in catalog.links { link.from == name and leads_to_circle(catalog, link.call.to) }

  prove every member: Name {
    if reaches(catalog, name, member) and is_on_circle(catalog, member) {
      any link in catalog.links { link.from == name and leads_to_circle(catalog, link.call.to) }
    }
  } by {
    has_first_call(catalog, name, member)
  }

  prove every link in catalog.links {
    every member: Name {
      if link.from == name and reaches(catalog, link.call.to, member) {
        reaches(catalog, name, member)
      }
    }
  } by {
    link_reaches(catalog, link)
    reaches_through(catalog, name, link.call.to, member)
  }
}

proof fn has_last_call(catalog: Catalog, from: Name, to: Name) {
  claim if from != to and reaches(catalog, from, to) {
    any link in catalog.links { link.call.to == to and reaches(catalog, from, link.from) }
  }

  prove every route: Route {
    if from != to and joins(catalog, route.links, from, to) {
      any link in catalog.links { link.call.to == to and reaches(catalog, from, link.from) }
    }
  } by {
    spec last = route.links.size - 1
    route_reaches(catalog, Route { links: route.links[..last] }, from, route.links[last].from)
  }
}

pub proof fn is_past_circle_by_a_caller(catalog: Catalog, entry: Name, name: Name) {
  claim is_past_circle(catalog, entry, name) == any link in catalog.links {
    link.call.to == name and is_past_circle(catalog, entry, link.from)
  }

  prove every member: Name {
    if reaches(catalog, entry, member)
        and is_on_circle(catalog, member)
        and reaches(catalog, member, name) {
      any link in catalog.links {
        link.call.to == name and is_past_circle(catalog, entry, link.from)
      }
    }
  } by {
    has_last_call(catalog, member, name)
    is_called_from_its_circle(catalog, member)
  }

  prove every link in catalog.links {
    every member: Name {
      if link.call.to == name and reaches(catalog, member, link.from) {
        reaches(catalog, member, name)
      }
    }
  } by {
    link_reaches(catalog, link)
    reaches_through(catalog, member, link.from, name)
  }
}

proof fn is_called_from_its_circle(catalog: Catalog, name: Name) {
  claim if is_on_circle(catalog, name) {
    any link in catalog.links { link.call.to == name and reaches(catalog, name, link.from) }
  }

  prove every first in catalog.links {
    if first.from == name and reaches(catalog, first.call.to, name) {
      any link in catalog.links { link.call.to == name and reaches(catalog, name, link.from) }
    }
  } by {
    link_reaches(catalog, first)
    has_last_call(catalog, first.call.to, name)
    prove every link in catalog.links {
      if reaches(catalog, first.call.to, link.from) { reaches(catalog, name, link.from) }
    } by {
      reaches_through(catalog, name, first.call.to, link.from)
    }
  }
}

// A search that only follows calls finds nothing that its starts don't reach.
pub proof fn all_are_reached(catalog: Catalog, starts: [Name], found: [Name], count: Int) {
  require 0 <= count <= found.size
  require every at, name in found {
    starts.has(name) or any earlier in 0..at { reaches(catalog, found[earlier], name) }
  }

  claim every at in 0..count { is_reached(catalog, starts, found[at]) }

  if count > 0 {
    all_are_reached(catalog, starts, found, count - 1)
    spec name = found[count - 1]
    reaches_itself(catalog, name)
    prove every earlier in 0..count - 1 {
      every start in starts {
        if reaches(catalog, start, found[earlier]) and reaches(catalog, found[earlier], name) {
          reaches(catalog, start, name)
        }
      }
    } by {
      reaches_through(catalog, start, found[earlier], name)
    }
  }
}

// The same, for a search that goes from callees to their callers.
pub proof fn all_reach(catalog: Catalog, end: Name, found: [Name], count: Int) {
  require 0 <= count <= found.size
  require every at, name in found {
    name == end or any earlier in 0..at { reaches(catalog, name, found[earlier]) }
  }

  claim every at in 0..count { reaches(catalog, found[at], end) }

  if count > 0 {
    all_reach(catalog, end, found, count - 1)
    reaches_itself(catalog, end)
    spec name = found[count - 1]
    prove every earlier in 0..count - 1 {
      if reaches(catalog, name, found[earlier]) { reaches(catalog, name, end) }
    } by {
      reaches_through(catalog, name, found[earlier], end)
    }
  }
}

// A way into or out of a set has a call that crosses its edge.
pub proof fn crosses_edge(catalog: Catalog, set: Set<Name>, from: Name, to: Name) {
  claim if reaches(catalog, from, to) and set.has(from) != set.has(to) {
    has_crossing(catalog, set, from, to)
  }

  prove every route: Route {
    if joins(catalog, route.links, from, to) and set.has(from) != set.has(to) {
      has_crossing(catalog, set, from, to)
    }
  } by {
    route_crosses_edge(catalog, set, route.links, from, to, 0)
  }
}

pub spec fn has_crossing(catalog: Catalog, set: Set<Name>, from: Name, to: Name) -> Bool {
  any link in catalog.links {
    set.has(link.from) == set.has(from)
      and set.has(link.call.to) == set.has(to)
      and reaches(catalog, from, link.from)
      and reaches(catalog, link.call.to, to)
  }
}

proof fn route_crosses_edge(
  catalog: Catalog,
  set: Set<Name>,
  route: [Link],
  from: Name,
  to: Name,
  at: Int,
) {
  require joins(catalog, route, from, to), set.has(from) != set.has(to)
  require 0 <= at < route.size, set.has(route[at].from) == set.has(from)
  claim has_crossing(catalog, set, from, to)
  decreases route.size - at

  spec link = route[at]
  if set.has(link.call.to) == set.has(to) {
    route_reaches(catalog, Route { links: route[..at] }, from, link.from)
    route_reaches(catalog, Route { links: route[at + 1..] }, link.call.to, to)
  } else {
    route_crosses_edge(catalog, set, route, from, to, at + 1)
  }
}
