// Finds the calls that don't pass the duplicate key on. Those on the way to money are only accepted
// while no retry depends on them.
import ./catalog { Catalog, Link }
import ./operation { Name }

pub type LostKeys {
  pub readonly links: List<Link>,  // Those that lead to money come first.

  // For each operation that leads to money, its first call on a shortest way there. That's none if
  // it moves money itself.
  toward_money: Map<Name, Link?>,
}

pub fn find(catalog: Catalog) -> LostKeys {
  incoming = catalog.links.group_by(link => link.call.to)
  toward_money = ways_to_money(catalog, incoming)
  var links = catalog.links.filter(link => match link.call.key {
    :forward => false
    :new => incoming.has(link.from)  // At the top of a chain, this is where the key begins.
    :drop => true
  })

  links.sort_by(link => not toward_money.has(link.call.to))
  LostKeys { links, toward_money }
}

fn ways_to_money(catalog: Catalog, incoming: Map<Name, List<Link>>) -> Map<Name, Link?> {
  var ways = Map<Name, Link?>(), waiting = Deque<Name>()
  for name, declared in catalog.operations {
    if declared.moves_money {
      ways[name] = none
      waiting.push_back(name)
    }
  }

  while waiting.pop_front() is some(name) {
    for link in incoming.get(name) else [] {
      if not ways.has(link.from) {
        ways[link.from] = link
        waiting.push_back(link.from)
      }
    }
  }

  ways
}

// The operations from a call's caller, through its callee, to the nearest one that moves money.
pub fn LostKeys.path_to_money(self, link: Link) -> List<Name>? {
  if not @toward_money.has(link.call.to) { return none }
  var path: List<Name> = [link.from, link.call.to]
  while @toward_money[path[path.size - 1]] is some(next) { path.push(next.call.to) }
  path
}
