// Finds callers that give up while their callee may still be working.
import big { Integer }
import json { Json }
import ./catalog { Catalog, Link }
import ./estimates { Estimate }
import ./operation { Name, Timeout }
import ./reach { leads_to_circle }

pub type Problem =
  | impossible      // The callee can't answer in time even if nothing fails.
  | gives_up_early  // It can, but not if it has to wait for its own timeouts and retries.

pub Problem is Json

pub data Finding { link: Link, problem: Problem }

// An answer that comes just as the timeout ends is in time. A callee with no estimate never
// answers.
fn problem_with(timeout_ms: Timeout, callee: Estimate?) -> Problem? {
  needs = callee else return :impossible
  timeout = Integer.from_int(timeout_ms)
  if timeout.compare(needs.no_failure_ms) < 0 { return :impossible }
  if timeout.compare(needs.worst_wait_ms) < 0 { return :gives_up_early }
  none
}

spec fn is_too_short(link: Link, known: Map<Name, Estimate>) -> Bool {
  needs = known.get(link.call.to) else return true
  link.call.timeout_ms < max(needs.no_failure_ms.value(), needs.worst_wait_ms.value())
}

spec fn is_impossible(catalog: Catalog, link: Link, known: Map<Name, Estimate>) -> Bool {
  leads_to_circle(catalog, link.call.to)
    or link.call.timeout_ms < estimates.no_failure_of(known, link.call.to)
}

// The impossible ones come first.
pub fn find(catalog: Catalog, known: Map<Name, Estimate>) -> List<Finding> {
  proved require estimates.are_right(catalog, known)
  claim every link in catalog.links {
    is_too_short(link, known) == result.any(finding => finding.link == link)
  }

  claim result.size == catalog.links.count(link => is_too_short(link, known))
  claim every finding in result {
    catalog.links.has(finding.link)
      and (finding.problem == :impossible) == is_impossible(catalog, finding.link, known)
  }

  claim every at in 1..result.size {
    if result[at].problem == :impossible { result[at - 1].problem == :impossible }
  }

  // An empty report can be trusted: nothing is left running after its caller's worst wait.
  claim if result.is_empty() {
    every name, _ in catalog.operations {
      known.get(name) is some(found) and found.worst_busy_ms.value() == found.worst_wait_ms.value()
    }
  } by {
    prove every name, _ in catalog.operations {
      if result.is_empty() {
        known.get(name) is some(found)
          and found.worst_busy_ms.value() == found.worst_wait_ms.value()
      }
    } by {
      reach.leads_to_circle_by_a_callee(catalog, name)
      estimates.nothing_is_left_running(catalog, known, name)
    }
  }

  var findings = catalog.links.filter_map(link => {
    Finding { link, problem: try problem_with(link.call.timeout_ms, known.get(link.call.to)) }
  })

  findings.sort_by(finding => finding.problem != :impossible)
  findings
}
