// Puts the operations in an order in which figures can be worked out, one from another.
import ./catalog { Catalog }
import ./operation { Name }
import ./reach { reaches }

// Each operation comes after its callees, apart from any that lead back to it.
pub spec fn has_callees_first(catalog: Catalog, order: [Name]) -> Bool {
  every at in 0..order.size {
    every link in catalog.links {
      if link.from == order[at] {
        order[..at].has(link.call.to) or reaches(catalog, link.call.to, link.from)
      }
    }
  }
}

pub fn callees_first(catalog: Catalog) -> List<Name> {
  claim every name: Name { result.has(name) == catalog.operations.has(name) }
  claim has_callees_first(catalog, result)

  var seen = Set<Name>(), order = List<Name>()
  for name, _ in catalog.operations {
    invariant every other: Name { seen.has(other) == order.has(other) }
    invariant every other in order { catalog.operations.has(other) }
    invariant every other, _ in catalog.operations { _rest.has(other) or seen.has(other) }

    visit(catalog, name, edit seen, edit order)
  }

  order
}

// A depth-first search. The operations that are open, being seen but not yet in the order, are the
// callers that it came through.
fn visit(catalog: Catalog, name: Name, edit seen: Set<Name>, edit order: List<Name>) {
  proved require catalog.operations.has(name) and has_callees_first(catalog, order)
  proved require every other in order { seen.has(other) and catalog.operations.has(other) }
  proved require every other: Name {
    if is_open(seen, order, other) { reaches(catalog, other, name) }
  }

  claim seen.has(name) and has_callees_first(catalog, order)
  claim every other in order { seen.has(other) and catalog.operations.has(other) }
  claim every other: Name {
    if (old seen).has(other) { seen.has(other) }
  }

  claim every other: Name {
    is_open(seen, order, other) == is_open(old seen, old order, other)
  }

  if seen.has(name) { return }
  seen.add(name)
  proof reach.reaches_itself(catalog, name)
  links = catalog.links_from(name)
  for at, link in links {
    invariant every other: Name {
      is_open(seen, order, other) == (other == name or is_open(old seen, old order, other))
    }

    // Each callee so far has been visited.
    invariant every done in links[..at] { seen.has(done.call.to) }

    proof reach.link_reaches(catalog, link)
    prove every other: Name {
      if is_open(seen, order, other) { reaches(catalog, other, link.call.to) }
    } by {
      reach.reaches_through(catalog, other, name, link.call.to)
    }

    // allow(may-not-terminate): each level adds an operation to `seen`, and there are at most 2,000.
    visit(catalog, link.call.to, edit seen, edit order)
  }

  // Each callee is done, or else it's still open, and so leads back here.
  prove every link in links {
    order.has(link.call.to) or reaches(catalog, link.call.to, name)
  }

  order.push(name)
}

spec fn is_open(seen: Set<Name>, order: [Name], name: Name) -> Bool {
  seen.has(name) and not order.has(name)
}
