// Finds callers that give up while their callee may still be working.
import big { Integer }
import json { Json }
import ./catalog { Catalog, Link }
import ./estimates { Estimate }
import ./operation { Name, Timeout }

pub type Problem =
  | impossible      // The callee can't answer in time even if nothing fails.
  | gives_up_early  // It can, but not if it has to wait for its own timeouts and retries.

pub Problem is Json

pub data Finding { link: Link, problem: Problem }

// An answer that comes just as the timeout ends is in time. A callee with no estimate never
// answers.
fn problem_with(timeout_ms: Timeout, callee: Estimate?) -> Problem? {
  needs = callee else return :impossible
  timeout = Integer.from_int(timeout_ms)
  if timeout.compare(needs.no_failure_ms) < 0 { return :impossible }
  if timeout.compare(needs.worst_wait_ms) < 0 { return :gives_up_early }
  none
}

spec fn is_too_short(link: Link, known: Map<Name, Estimate>) -> Bool {
  needs = known.get(link.call.to) else return true
  link.call.timeout_ms < max(needs.no_failure_ms.value(), needs.worst_wait_ms.value())
}

// The impossible ones come first.
pub fn find(catalog: Catalog, known: Map<Name, Estimate>) -> List<Finding> {
  claim every link in catalog.links {
    is_too_short(link, known) == result.any(finding => finding.link == link)
  }

  var findings = catalog.links.filter_map(link => {
    Finding { link, problem: try problem_with(link.call.timeout_ms, known.get(link.call.to)) }
  })

  findings.sort_by(finding => finding.problem != :impossible)
  findings
}
