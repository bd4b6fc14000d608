import json
import ./catalog { Link }
import ./circles
import ./counts
import ./duplicate_key
import ./estimates
import ./lost_keys
import ./samples { Sketch, Small, bank, call, catalog_of, names, service }
import ./timeouts

test "a rename puts just the operation and its callers, with each call in its place" {
  before = catalog_of([
    ("app", service([[call("pay")]])),
    ("pay", service([[call("sms"), call("nip", 2, :new, 70, 5)], [call("nip")]], 12)),
    ("nip", Operation { ..bank(800), steps: [[call("nip")]] }),
    ("sms", service()),
  ])
  put: List<(Name, Operation)> = [
    ("pay", service([[call("sms"), call("bank", 2, :new, 70, 5)], [call("bank")]], 12)),
    ("bank", Operation { ..bank(800), steps: [[call("bank")]] }),
  ]

  expect change_for(before, "nip", "bank") == Change { put: Map.of_pairs(put), remove: ["nip"] }
}

// A line for each thing that the reports say, with every name in quotes. These leave out which of
// several shortest paths is shown, since that goes by name.
fn facts_of(stored: Map<Name, Operation>) -> List<Text> {
  catalog = Catalog.of(Map.of(stored.keys().sorted(), name => (name, stored[name])))
  known = estimates.estimate_all(catalog)
  lost = lost_keys.find(catalog)

  var facts = List<Text>()
  for name, declared in catalog.operations {
    facts.push("\"{name}\" is {json.encode(declared)}")
    facts.push("\"{name}\" takes {known.get(name).map(found => "{found}") else "unbounded"}")
    chain = counts.count_from(catalog, name)
    for reached in chain.reached {
      runs = chain.runs.get(reached).map(count => count.decimal()) else "unbounded"
      facts.push("\"{name}\" runs \"{reached}\" {runs}")
    }
  }

  for members in circles.find(catalog) {
    for a in members {
      facts.append(members.map(b => "\"{a}\" circles with \"{b}\""))
    }
  }

  for found in timeouts.find(catalog, known) {
    facts.push("{json.encode(found.link)} {found.problem.name}")
  }

  for link in lost.links {
    facts.push("{json.encode(link)} is lost {lost.path_to_money(link)?.size else 0} from money")
  }

  facts.push("unsafe for {duplicate_key.unsafe_route(catalog)?.cause.name else "nothing"}")
  facts
}

test "a rename changes nothing in the reports but the name" (sketch: Sketch, at: Small) {
  before = sketch.catalog()
  to: Name = each("a", "a1", "z")  // These sort before, among and after the others.
  after = before.after(change_for(before, names[at], to))
  expect facts_of(after.operations).sorted()
    == facts_of(before.operations).map(fact => fact.replace("\"{names[at]}\"", "\"{to}\"")).sorted()
}
