// Why counting back from a target gives the runs that counting forward from an entry does. Both
// count the same paths. Add up, over every operation, its runs times the target's runs in its
// chain. By the calls that arrive, that's the entry's backward count plus what flows through every
// call. By the calls that leave, it's the target's forward count plus the same.
part of most_runs

proof fn largest_is_most(catalog: Catalog, target: Name, back: Map<Name, Integer>, most: Integer) {
  require not is_below_circle(catalog, target), counts_back(catalog, target, back)
  require every name: Name { value_of(back, name) <= most.value() }
  require most.value() == 0 or any name, _ in back { value_of(back, name) == most.value() }
  claim if catalog.operations.has(target) { is_most(catalog, target, most) }

  if catalog.operations.has(target) {
    prove every entry, _ in catalog.operations {
      every chain: Counts {
        if counts.are_right(catalog, entry, chain) {
          value_of(chain.runs, target) == value_of(back, entry)
        }
      }
    } by {
      both_ways_agree(catalog, entry, chain, target, back)
    }

    prove no_chain_has_more(catalog, target, most.value())
    prove every entry, _ in catalog.operations {
      has_runs(catalog, entry, target, value_of(back, entry))
    }

    prove most.value() != 0 or value_of(back, target) == 0
  }
}

// The chain of a circle's own member goes round it.
proof fn circle_is_unbounded(catalog: Catalog, target: Name) {
  require is_below_circle(catalog, target)
  claim if catalog.operations.has(target) { is_most(catalog, target, none) }
}

proof fn both_ways_agree(
  catalog: Catalog,
  entry: Name,
  chain: Counts,
  target: Name,
  back: Map<Name, Integer>,
) {
  require catalog.operations.has(entry), counts.are_right(catalog, entry, chain)
  require catalog.operations.has(target), not is_below_circle(catalog, target)
  require counts_back(catalog, target, back)
  claim value_of(chain.runs, target) == value_of(back, entry)

  spec names = catalog.operations.keys()
  spec links = catalog.links
  prove every name in names {
    (if name == entry { value_of(back, entry) } else { 0 })
        + links.filter(link => link.call.to == name).sum(link => flow(chain.runs, link, back))
      == (if name == target { value_of(chain.runs, target) } else { 0 })
        + links.filter(link => link.from == name).sum(link => flow(chain.runs, link, back))
  } by {
    flow_in(catalog, entry, chain, target, back, name)
    flow_out(catalog, chain.runs, target, back, name)
  }

  prove links.filter(link => names.has(link.call.to)) == links
  prove links.filter(link => names.has(link.from)) == links
  prove names.has(entry) and names.has(target)
  sum_same(
    names,
    name => (if name == entry { value_of(back, entry) } else { 0 })
      + links.filter(link => link.call.to == name).sum(link => flow(chain.runs, link, back)),
    name => (if name == target { value_of(chain.runs, target) } else { 0 })
      + links.filter(link => link.from == name).sum(link => flow(chain.runs, link, back)),
  )
  sum_by_name(
    names,
    entry,
    value_of(back, entry),
    links,
    link => link.call.to,
    link => flow(chain.runs, link, back),
  )
  sum_by_name(
    names,
    target,
    value_of(chain.runs, target),
    links,
    link => link.from,
    link => flow(chain.runs, link, back),
  )
}

// The target's runs that come through this call.
spec fn flow(forward: Map<Name, Integer>, link: Link, back: Map<Name, Integer>) -> Int {
  value_of(forward, link.from) * link.call.attempts * value_of(back, link.call.to)
}

proof fn flow_in(
  catalog: Catalog,
  entry: Name,
  chain: Counts,
  target: Name,
  back: Map<Name, Integer>,
  name: Name,
) {
  require counts.are_right(catalog, entry, chain), catalog.operations.has(name)
  require not is_below_circle(catalog, target), counts_back(catalog, target, back)

  spec arriving = catalog.links.filter(link => link.call.to == name)
  claim value_of(chain.runs, name) * value_of(back, name)
    == (if name == entry { value_of(back, entry) } else { 0 })
      + arriving.sum(link => flow(chain.runs, link, back))

  sum_scaled(
    arriving,
    value_of(back, name),
    link => link.call.attempts * value_of(chain.runs, link.from),
    link => flow(chain.runs, link, back),
  )
  if back.has(name) {
    prove every member: Name {
      if reaches(catalog, member, name) { reaches(catalog, member, target) }
    } by {
      reach.reaches_through(catalog, member, name, target)
    }

    counts.adds_up_over_all_calls(catalog, entry, chain, name)
  }
}

proof fn flow_out(
  catalog: Catalog,
  forward: Map<Name, Integer>,
  target: Name,
  back: Map<Name, Integer>,
  name: Name,
) {
  require adds_up(catalog, target, back, name)

  spec leaving = catalog.links.filter(link => link.from == name)
  claim value_of(forward, name) * value_of(back, name)
    == (if name == target { value_of(forward, target) } else { 0 })
      + leaving.sum(link => flow(forward, link, back))

  sum_scaled(
    leaving,
    value_of(forward, name),
    link => link.call.attempts * value_of(back, link.call.to),
    link => flow(forward, link, back),
  )
}

// Each call is counted under just one name, and so is the extra amount.
proof fn sum_by_name(
  names: [Name],
  chosen: Name,
  extra: Int,
  links: [Link],
  end: fn(Link) -> Name,
  amount: fn(Link) -> Int,
) {
  require names.all_distinct(name => name)
  claim names.sum(
    name => (if name == chosen { extra } else { 0 })
      + links.filter(link => end(link) == name).sum(amount)
  )
    == (if names.has(chosen) { extra } else { 0 })
      + links.filter(link => names.has(end(link))).sum(amount)

  if names.last() is some(last) {
    spec rest = names[..names.size - 1]
    sum_by_name(rest, chosen, extra, links, end, amount)
    prove not rest.has(last)
    prove every name: Name { names.has(name) == (rest.has(name) or name == last) }
  }
}
