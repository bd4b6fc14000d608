// The words in which claims say where calls lead. None of this is compiled.
import ./catalog { Catalog, Link }
import ./operation { Name }

// Unlike a list that code can hold, this can be of any length.
pub spec data Route { links: List<Link> }

pub spec fn joins(catalog: Catalog, route: [Link], from: Name, to: Name) -> Bool {
  catalog.is_route(route)
    and if route.size == 0 {
      from == to
    } else {
      route[0].from == from and route[route.size - 1].call.to == to
    }
}

// Every operation reaches itself, with no calls.
pub spec fn reaches(catalog: Catalog, from: Name, to: Name) -> Bool {
  opaque
  any route: Route { joins(catalog, route.links, from, to) }
}

pub spec fn is_on_circle(catalog: Catalog, name: Name) -> Bool {
  any link in catalog.links { link.from == name and reaches(catalog, link.call.to, name) }
}

pub spec fn leads_to_circle(catalog: Catalog, name: Name) -> Bool {
  any member: Name {
    reaches(catalog, name, member) and is_on_circle(catalog, member)
  }
}

// ## Lemmas

pub proof fn route_reaches(catalog: Catalog, route: Route, from: Name, to: Name) {
  require joins(catalog, route.links, from, to)
  claim reaches(catalog, from, to)
}

pub proof fn reaches_itself(catalog: Catalog, name: Name) {
  claim reaches(catalog, name, name)

  route_reaches(catalog, Route { links: [] }, name, name)
}

pub proof fn link_reaches(catalog: Catalog, link: Link) {
  claim if catalog.links.has(link) { reaches(catalog, link.from, link.call.to) }

  if catalog.links.has(link) {
    route_reaches(catalog, Route { links: [link] }, link.from, link.call.to)
  }
}

pub proof fn reaches_through(catalog: Catalog, from: Name, middle: Name, to: Name) {
  claim if reaches(catalog, from, middle) and reaches(catalog, middle, to) {
    reaches(catalog, from, to)
  }

  prove every first: Route {
    every second: Route {
      if joins(catalog, first.links, from, middle) and joins(catalog, second.links, middle, to) {
        reaches(catalog, from, to)
      }
    }
  } by {
    routes_join(catalog, first.links, second.links, from, middle, to)
    route_reaches(catalog, Route { links: first.links + second.links }, from, to)
  }
}

proof fn routes_join(
  catalog: Catalog,
  first: [Link],
  second: [Link],
  from: Name,
  middle: Name,
  to: Name,
) {
  require joins(catalog, first, from, middle), joins(catalog, second, middle, to)
  claim joins(catalog, first + second, from, to)
}

proof fn has_first_call(catalog: Catalog, from: Name, to: Name) {
  claim if from != to and reaches(catalog, from, to) {
    any link in catalog.links { link.from == from and reaches(catalog, link.call.to, to) }
  }

  prove every route: Route {
    if from != to and joins(catalog, route.links, from, to) {
      any link in catalog.links { link.from == from and reaches(catalog, link.call.to, to) }
    }
  } by {
    route_reaches(catalog, Route { links: route.links[1..] }, route.links[0].call.to, to)
  }
}

pub proof fn leads_to_circle_by_a_callee(catalog: Catalog, name: Name) {
  claim leads_to_circle(catalog, name)
    == any link in catalog.links { link.from == name and leads_to_circle(catalog, link.call.to) }

  prove every member: Name {
    if reaches(catalog, name, member) and is_on_circle(catalog, member) {
      any link in catalog.links { link.from == name and leads_to_circle(catalog, link.call.to) }
    }
  } by {
    has_first_call(catalog, name, member)
  }

  prove every link in catalog.links {
    every member: Name {
      if link.from == name and reaches(catalog, link.call.to, member) {
        reaches(catalog, name, member)
      }
    }
  } by {
    link_reaches(catalog, link)
    reaches_through(catalog, name, link.call.to, member)
  }
}
