// Finds the calls that don't pass the duplicate key on. Those on the way to money are only accepted
// while no retry depends on them.
import ./catalog { Catalog, Link }
import ./operation { Name }
import ./reach { Route, joins, leads_to_money, reaches }
import ./walks { Incoming }

// A call has to forward the key, though it may make one if nothing calls its operation.
spec fn loses_key(catalog: Catalog, link: Link) -> Bool {
  link.call.key != :forward
    and (link.call.key != :new or any above in catalog.links { above.call.to == link.from })
}

// A shortest way from an operation to money. It has no first call if it moves money itself.
data Way { calls: Size, first: Link? }

pub type LostKeys {
  pub readonly links: List<Link>,  // Those that lead to money come first.
  toward_money: Map<Name, Way>,    // for each operation that leads to money
  catalog: ProofOnly<Catalog>,
}
  claim are_shortest(@catalog, @toward_money)

pub fn find(catalog: Catalog) -> LostKeys {
  claim identical(result.catalog, catalog)
  claim is_permutation(result.links, catalog.links.filter(link => loses_key(catalog, link)))
  claim every at in 1..result.links.size {
    if leads_to_money(catalog, result.links[at].call.to) {
      leads_to_money(catalog, result.links[at - 1].call.to)
    }
  }

  incoming = Incoming.of(catalog)
  toward_money = ways_to_money(incoming)
  var links = catalog.links.filter(link => match link.call.key {
    :forward => false
    :new => not incoming.links_to(link.from).is_empty()  // Otherwise the key begins here.
    :drop => true
  })

  prove every name: Name {
    (incoming.links_to(name).size > 0) == any above in catalog.links { above.call.to == name }
  }

  prove every name: Name { toward_money.has(name) == leads_to_money(catalog, name) } by {
    has_way_if_it_leads_to_money(catalog, toward_money, name)
  }

  links.sort_by(link => not toward_money.has(link.call.to))
  LostKeys { links, toward_money, catalog: proof_only(catalog) }
}

// Searches back from the operations that move money, one call further in each round.
fn ways_to_money(incoming: Incoming) -> Map<Name, Way> {
  claim are_shortest(incoming.catalog, result)

  catalog = incoming.catalog
  var ways = Map<Name, Way>()
  for name, declared in catalog.operations {
    invariant every found, way in ways {
      catalog.moves_money(found) and way == Way { calls: 0, first: none }
    }

    invariant every done: Name {
      if catalog.moves_money(done) and not _rest.has(done) { ways.has(done) }
    }

    if declared.moves_money { ways[name] = Way { calls: 0, first: none } }
  }

  var farthest = ways.keys(), calls: Size = 0
  while not farthest.is_empty() {
    invariant are_real(catalog, ways) and are_farthest(farthest, ways, calls)
    invariant every link in catalog.links {
      if is_within(ways, link.call.to, calls - 1) { is_no_shortcut(ways, link) }
    }

    links = farthest.flat_map(name => incoming.links_to(name))
    prove every link in links { catalog.links.has(link) and farthest.has(link.call.to) }
    prove every link in catalog.links {
      if farthest.has(link.call.to) { links.has(link) }
    } by {
      prove incoming.links_to(link.call.to).has(link)
    }

    farthest = add_callers(catalog, edit ways, links, calls + 1)
    calls += 1
  }

  ways
}

// Gives a way to each of these links' callers that has none, and returns those.
fn add_callers(
  catalog: Catalog,
  edit ways: Map<Name, Way>,
  links: [Link],
  calls: Size,
) -> List<Name> {
  proved require are_real(catalog, ways) and every _, way in ways { way.calls < calls }
  proved require every link in links {
    catalog.links.has(link) and ways.get(link.call.to) is some(way) and way.calls == calls - 1
  }

  claim are_real(catalog, ways) and are_farthest(result, ways, calls)
  claim every link in links { ways.has(link.from) }
  claim every name: Name {
    result.has(name) == (ways.has(name) and not (old ways).has(name))
  }

  claim every name, way in old ways { ways.get(name) == some(way) }

  var added = List<Name>()
  for link in links {
    invariant are_real(catalog, ways) and are_farthest(added, ways, calls)

    invariant every name, way in old ways { ways.get(name) == some(way) }

    if not ways.has(link.from) {
      ways[link.from] = Way { calls, first: link }
      added.push(link.from)
    }
  }

  added
}

// The operations from a call's caller, through its callee, to the nearest one that moves money.
pub fn LostKeys.path_to_money(self, link: Link) -> List<Name>? {
  claim (result is not none) == leads_to_money(@catalog, link.call.to)
  claim if result is some(path) {
    is_path(@catalog, link, path) and @catalog.moves_money(path[path.size - 1])
  }

  claim every route: Route {
    every end: Name {
      if result is some(path)
          and joins(@catalog, route.links, link.call.to, end)
          and @catalog.moves_money(end) {
        path.size - 2 <= route.links.size
      }
    }
  } by {
    no_route_is_shorter(@catalog, @toward_money, route.links, link.call.to, end)
  }

  proof has_way_if_it_leads_to_money(@catalog, @toward_money, link.call.to)
  if not @toward_money.has(link.call.to) { return none }
  var path: List<Name> = [link.from, link.call.to]
  while @toward_money[path[path.size - 1]].first is some(next) {
    invariant is_path(@catalog, link, path)
    invariant @toward_money.get(path[path.size - 1]) is some(way)
      and path.size - 2 + way.calls == @toward_money[link.call.to].calls

    path.push(next.call.to)
  }

  path
}

// Whether it begins with this call, and goes on by declared calls.
spec fn is_path(catalog: Catalog, first: Link, path: [Name]) -> Bool {
  path.size >= 2
    and path[0] == first.from
    and path[1] == first.call.to
    and every at in 2..path.size {
      any link in catalog.links { link.from == path[at - 1] and link.call.to == path[at] }
    }
}

// ## Why the ways are the shortest

spec fn are_shortest(catalog: Catalog, ways: Map<Name, Way>) -> Bool {
  are_real(catalog, ways) and every link in catalog.links {
    if ways.has(link.call.to) { is_no_shortcut(ways, link) }
  }
}

spec fn are_real(catalog: Catalog, ways: Map<Name, Way>) -> Bool {
  (every name: Name {
    if catalog.moves_money(name) { is_within(ways, name, 0) }
  })
    and every name, way in ways {
      if way.first is some(link) {
        catalog.links.has(link)
          and link.from == name
          and ways.get(link.call.to) is some(rest)
          and way.calls == rest.calls + 1
      } else {
        catalog.moves_money(name) and way.calls == 0
      }
    }
}

spec fn is_within(ways: Map<Name, Way>, name: Name, calls: Int) -> Bool {
  ways.get(name) is some(way) and way.calls <= calls
}

spec fn is_no_shortcut(ways: Map<Name, Way>, link: Link) -> Bool {
  ways.get(link.call.to) is some(rest) and is_within(ways, link.from, rest.calls + 1)
}

spec fn are_farthest(names: [Name], ways: Map<Name, Way>, calls: Int) -> Bool {
  (every _, way in ways { way.calls <= calls }) and every name: Name {
    names.has(name) == (ways.get(name) is some(way) and way.calls == calls)
  }
}

proof fn no_route_is_shorter(
  catalog: Catalog,
  ways: Map<Name, Way>,
  route: [Link],
  from: Name,
  end: Name,
) {
  require are_shortest(catalog, ways)
  claim if joins(catalog, route, from, end) and catalog.moves_money(end) {
    is_within(ways, from, route.size)
  }

  decreases route.size

  if joins(catalog, route, from, end) and route.size > 0 {
    prove joins(catalog, route[1..], route[0].call.to, end) and catalog.links.has(route[0])
    no_route_is_shorter(catalog, ways, route[1..], route[0].call.to, end)
  }
}

proof fn way_leads_to_money(catalog: Catalog, ways: Map<Name, Way>, name: Name) {
  require are_real(catalog, ways), ways.has(name)
  claim leads_to_money(catalog, name)
  decreases ways[name].calls

  reach.reaches_itself(catalog, name)
  if ways[name].first is some(link) {
    way_leads_to_money(catalog, ways, link.call.to)
    reach.link_reaches(catalog, link)
    prove every end: Name {
      if reaches(catalog, link.call.to, end) { reaches(catalog, name, end) }
    } by {
      reach.reaches_through(catalog, name, link.call.to, end)
    }
  }
}

proof fn has_way_if_it_leads_to_money(catalog: Catalog, ways: Map<Name, Way>, name: Name) {
  require are_shortest(catalog, ways)
  claim ways.has(name) == leads_to_money(catalog, name)

  if ways.has(name) { way_leads_to_money(catalog, ways, name) }
  prove every end: Name {
    every route: Route {
      if joins(catalog, route.links, name, end) and catalog.moves_money(end) { ways.has(name) }
    }
  } by {
    no_route_is_shorter(catalog, ways, route.links, name, end)
  }
}
