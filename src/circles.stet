// Finds the circular call chains, and their members.
import graph
import ./call_order
import ./catalog { Catalog, Link }
import ./operation { Name }
import ./reach { is_on_circle, reaches }
import ./walks { Incoming }

spec fn reach_each_other(catalog: Catalog, a: Name, b: Name) -> Bool {
  reaches(catalog, a, b) and reaches(catalog, b, a)
}

// Whether these are the operations that share a circle with the first of them, each listed once.
spec fn is_whole_circle(catalog: Catalog, members: [Name]) -> Bool {
  members.size > 0
    and members.all_distinct(name => name)
    and is_on_circle(catalog, members[0])
    and every name: Name {
      members.has(name) == reach_each_other(catalog, members[0], name)
    }
}

// The members of each circular chain, in order of their names. Circles that share a member are one.
pub fn find(catalog: Catalog) -> List<List<Name>> {
  claim every members in result { is_whole_circle(catalog, members) }
  claim every name: Name {
    result.count(members => members.has(name)) == if is_on_circle(catalog, name) { 1 } else { 0 }
  }

  incoming = Incoming.of(catalog)
  var circles = List<List<Name>>(), grouped = Set<Name>()

  // Any order is right. In this one no search strays outside its group, so the time is linear.
  order = call_order.callees_first(catalog)
  for at, name in reverse order {
    // No group is ever split between two turns.
    invariant has_whole_groups(catalog, grouped)
    invariant every done in order[at..] { grouped.has(done) }

    // Each circle so far is whole, and each grouped operation that's on one is in just one.
    invariant every members in circles { is_whole_circle(catalog, members) }
    invariant every other: Name {
      circles.count(members => members.has(other))
        == if grouped.has(other) and is_on_circle(catalog, other) { 1 } else { 0 }
    }

    if grouped.has(name) { continue }

    group = group_of(incoming, grouped, name)
    proof group_is_new(catalog, grouped, group, name)
    if catalog.links_from(name).any(link => group.has(link.call.to)) {
      members = sorted_members(group)
      proof members_are_a_circle(catalog, group, members, name)
      circles.push(members)
    }

    spec before = grouped
    grouped.add_all(group)
    proof groups_stay_whole(catalog, before, group, grouped, name)
  }

  prove every name: Name {
    if is_on_circle(catalog, name) { order.has(name) and grouped.has(name) }
  }

  circles.sorted()
}

pub fn all_members(catalog: Catalog) -> List<Name> {
  claim every name: Name { result.has(name) == is_on_circle(catalog, name) }

  find(catalog).flat_map(members => members)
}

fn sorted_members(group: Set<Name>) -> List<Name> {
  claim result.all_distinct(name => name)
    and every name: Name { result.has(name) == group.has(name) }

  group.keys().sorted()
}

// Searches back from the operation, and then forward among those that it found.
fn group_of(incoming: Incoming, grouped: Set<Name>, name: Name) -> Set<Name> {
  proved require has_whole_groups(incoming.catalog, grouped) and not grouped.has(name)
  claim is_group(incoming.catalog, result, name)

  catalog = incoming.catalog
  above = callers_of(incoming, grouped, name)
  group = graph.reachable([name], caller => callees_among(catalog, caller, above))

  prove every other in group.keys() { above.has(other) and reaches(catalog, name, other) } by {
    reach.all_are_reached(catalog, [name], group.keys(), group.size)
  }

  prove every link in catalog.links {
    if group.has(link.from) and above.has(link.call.to) { group.has(link.call.to) }
  }

  prove every other: Name {
    if reach_each_other(catalog, name, other) { group.has(other) }
  } by {
    reach.crosses_edge(catalog, group, name, other)
    prove every link in catalog.links {
      if reaches(catalog, name, link.from) and reaches(catalog, link.call.to, other) {
        above.has(link.call.to)
      }
    } by {
      call_is_in_group(catalog, name, other, link)
    }
  }

  group
}

fn callees_among(catalog: Catalog, caller: Name, among: Set<Name>) -> List<Name> {
  claim every link in catalog.links {
    if link.from == caller and among.has(link.call.to) { result.has(link.call.to) }
  }

  claim every callee in result { among.has(callee) and reaches(catalog, caller, callee) } by {
    reach.every_link_reaches(catalog)
  }

  catalog.links_from(caller).map(link => link.call.to).filter(callee => among.has(callee))
}

// The operations that lead to this one without going through any that's grouped.
fn callers_of(incoming: Incoming, grouped: Set<Name>, name: Name) -> Set<Name> {
  proved require has_whole_groups(incoming.catalog, grouped) and not grouped.has(name)
  claim result.has(name) and every other in result { reaches(incoming.catalog, other, name) }
  claim every other: Name {
    if reach_each_other(incoming.catalog, name, other) { result.has(other) }
  }

  spec catalog = incoming.catalog
  above = graph.reachable([name], callee => ungrouped_callers(incoming.links_to(callee), grouped))

  prove every other in above.keys() { reaches(catalog, other, name) } by {
    reach.every_link_reaches(catalog)
    reach.all_reach(catalog, name, above.keys(), above.size)
  }

  prove every link in catalog.links {
    if above.has(link.call.to) and not grouped.has(link.from) { above.has(link.from) }
  } by {
    prove incoming.links_to(link.call.to).has(link)
  }

  prove every other: Name {
    if reach_each_other(catalog, name, other) { above.has(other) }
  } by {
    reach.crosses_edge(catalog, above, other, name)
    prove every link in catalog.links {
      if reaches(catalog, other, link.from) and reaches(catalog, link.call.to, name) {
        not grouped.has(link.from)
      }
    } by {
      call_is_in_group(catalog, other, name, link)
    }
  }

  above
}

fn ungrouped_callers(links: [Link], grouped: Set<Name>) -> List<Name> {
  claim every link in links { grouped.has(link.from) or result.has(link.from) }
  claim every caller in result {
    any link in links { link.from == caller }
  }

  links.map(link => link.from).filter(caller => not grouped.has(caller))
}

// ## Why the groups are the circles

spec fn is_group(catalog: Catalog, group: Set<Name>, name: Name) -> Bool {
  every other: Name { group.has(other) == reach_each_other(catalog, name, other) }
}

spec fn has_whole_groups(catalog: Catalog, grouped: Set<Name>) -> Bool {
  every a in grouped {
    every b: Name {
      if reach_each_other(catalog, a, b) { grouped.has(b) }
    }
  }
}

// A way between two members of a group stays inside it.
proof fn call_is_in_group(catalog: Catalog, from: Name, to: Name, link: Link) {
  require reach_each_other(catalog, from, to), catalog.links.has(link)
  require reaches(catalog, from, link.from), reaches(catalog, link.call.to, to)
  claim reach_each_other(catalog, from, link.from) and reach_each_other(catalog, from, link.call.to)

  reach.link_reaches(catalog, link)
  reach.reaches_through(catalog, from, link.from, link.call.to)
}

proof fn is_same_group(catalog: Catalog, a: Name, b: Name, other: Name) {
  claim if reach_each_other(catalog, a, b) {
    reach_each_other(catalog, a, other) == reach_each_other(catalog, b, other)
  }

  reach.reaches_through(catalog, a, b, other)
}

proof fn shares_a_circle(catalog: Catalog, a: Name, b: Name) {
  claim if a != b and reach_each_other(catalog, a, b) { is_on_circle(catalog, a) }

  reach.has_first_call(catalog, a, b)
  prove every link in catalog.links {
    if reaches(catalog, link.call.to, b) and reaches(catalog, b, a) {
      reaches(catalog, link.call.to, a)
    }
  } by {
    reach.reaches_through(catalog, link.call.to, b, a)
  }
}

proof fn group_is_new(catalog: Catalog, grouped: Set<Name>, group: Set<Name>, name: Name) {
  require has_whole_groups(catalog, grouped), not grouped.has(name), is_group(catalog, group, name)
  claim group.has(name)
  claim is_on_circle(catalog, name)
    == any link in catalog.links { link.from == name and group.has(link.call.to) }
  claim every other in group {
    not grouped.has(other) and is_on_circle(catalog, other) == is_on_circle(catalog, name)
  } by {
    shares_a_circle(catalog, other, name)
  }

  reach.reaches_itself(catalog, name)
  reach.every_link_reaches(catalog)
}

proof fn members_are_a_circle(catalog: Catalog, group: Set<Name>, members: [Name], name: Name) {
  require is_group(catalog, group, name),
    group.has(name),
    every other in group { is_on_circle(catalog, other) }
  require members.all_distinct(other => other),
    every other: Name { members.has(other) == group.has(other) }
  claim is_whole_circle(catalog, members)

  prove every other: Name {
    members.has(other) == reach_each_other(catalog, members[0], other)
  } by {
    is_same_group(catalog, name, members[0], other)
  }
}

proof fn groups_stay_whole(
  catalog: Catalog,
  before: Set<Name>,
  group: Set<Name>,
  after: Set<Name>,
  name: Name,
) {
  require has_whole_groups(catalog, before), is_group(catalog, group, name)
  require every other: Name { after.has(other) == (before.has(other) or group.has(other)) }
  claim has_whole_groups(catalog, after)

  prove every a in group {
    every b: Name {
      if reach_each_other(catalog, a, b) { group.has(b) }
    }
  } by {
    is_same_group(catalog, name, a, b)
  }
}
