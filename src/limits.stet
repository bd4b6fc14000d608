// The limits that admins declare, and the figures that are held to them.
import big { Integer }
import json { Json }
import sql { Row }
import ./catalog { Catalog, Change }
import ./estimates { Estimate }
import ./most_runs
import ./operation { Name }

pub const max_limited_operations = 100

// The time that a request is allowed for working out limits' figures, whether to judge a change or
// for a report. With the most limits that takes about 2 s, and this leaves room for a slow machine.
pub const measuring_time = 20s

// In the order that they're listed in.
pub type Kind = max_runs | max_wait_ms | max_busy_ms
pub Kind is Json
pub Kind is Row

pub type Allowed = Int where 1 <= it <= 1_000_000_000_000

pub data Limit is Json, Row { operation: Name, kind: Kind, allowed: Allowed }

// One operation's limits, as an admin sends them.
pub data Declared { max_runs: Allowed?, max_wait_ms: Allowed?, max_busy_ms: Allowed? }
pub Declared is Json { null_is_none = false }

pub fn Declared.on(self, operation: Name) -> List<Limit> {
  Kind.all.filter_map(kind => Limit { operation, kind, allowed: try @allowed(kind) })
}

fn Declared.allowed(self, kind: Kind) -> Allowed? {
  match kind {
    :max_runs => @max_runs
    :max_wait_ms => @max_wait_ms
    :max_busy_ms => @max_busy_ms
  }
}

pub data TooManyLimited {}

pub fn has_room_for(limits: [Limit], name: Name) -> Bool {
  limited = Set.of(limits.map(limit => limit.operation))
  limited.has(name) or limited.size < max_limited_operations
}

pub data HasLimits { operation: Name }

pub spec fn are_removed_by(limits: [Limit], change: Change) -> Bool {
  any limit in limits { change.remove.has(limit.operation) }
}

// Otherwise an engineer could shed a limit, by removing or renaming its operation and declaring it
// again.
pub fn check_none_are_shed(limits: [Limit], change: Change) {
  claim fails == are_removed_by(limits, change)

  limited = Set.of(limits.map(limit => limit.operation))
  if change.remove.first_where(name => limited.has(name)) is some(operation) {
    fail HasLimits { operation }
  }
}

// A figure is none if it's unbounded.
pub data Measured { limit: Limit, figure: Integer? }

pub fn Measured.is_over(self) -> Bool {
  claim result == exceeds(@figure, @limit.allowed)

  is_larger(@figure, Integer.from_int(@limit.allowed))
}

spec fn exceeds(figure: Integer?, amount: Int) -> Bool {
  if figure is some(exact) { exact.value() > amount } else { true }
}

// Unbounded is larger than every number, and equal to itself.
fn is_larger(figure: Integer?, other: Integer?) -> Bool {
  bound = other else return false
  exact = figure else return true
  exact.compare(bound) > 0
}

// Whether this is the figure that the catalog's estimates give for the limit. Postgres refuses a
// limit whose operation isn't declared.
spec fn is_figure(catalog: Catalog, limit: Limit, figure: Integer?) -> Bool {
  name = limit.operation
  not catalog.operations.has(name) or match limit.kind {
    :max_runs => most_runs.is_most(catalog, name, figure)
    :max_wait_ms => any known: Map<Name, Estimate> {
      estimates.are_right(catalog, known) and figure == known.get(name)?.worst_wait_ms
    }
    :max_busy_ms => any known: Map<Name, Estimate> {
      estimates.are_right(catalog, known) and figure == known.get(name)?.worst_busy_ms
    }
  }
}

// Returns a figure for each limit, in the same order.
fn figures_of(catalog: Catalog, limits: [Limit]) -> List<Integer?> {
  claim result.size == limits.size
    and every at, limit in limits { is_figure(catalog, limit, result[at]) }

  if limits.is_empty() { return [] }

  known = estimates.estimate_all(catalog)
  counted = limits.filter(limit => limit.kind == :max_runs).map(limit => limit.operation)
  runs = most_runs.of_each(catalog, counted)
  limits.map(limit => match limit.kind {
    :max_runs => runs.get(limit.operation)
    :max_wait_ms => known.get(limit.operation)?.worst_wait_ms
    :max_busy_ms => known.get(limit.operation)?.worst_busy_ms
  })
}

// Those that are over come first, and then the order is by operation and kind.
pub fn measure(catalog: Catalog, limits: [Limit]) -> List<Measured> {
  claim result.size == limits.size
  claim every limit in limits { result.any(item => item.limit == limit) }
  claim every item in result {
    limits.has(item.limit) and is_figure(catalog, item.limit, item.figure)
  }

  figures = figures_of(catalog, limits)
  var measured =
    List.filled_by(limits.size, at => Measured { limit: limits[at], figure: figures[at] })
  measured.sort_by(item => (not item.is_over(), item.limit.operation[..], Int(item.limit.kind)))
  measured
}

pub data Broken { now: Measured, was: Integer? }

spec fn is_over_and_larger(limit: Limit, was: Integer?, now: Integer?) -> Bool {
  exceeds(now, limit.allowed) and was is some(earlier) and exceeds(now, earlier.value())
}

pub spec fn Broken.is_true_of(self, before: Catalog, after: Catalog) -> Bool {
  is_figure(before, @now.limit, @was)
    and is_figure(after, @now.limit, @now.figure)
    and is_over_and_larger(@now.limit, @was, @now.figure)
}

// The figure is left within the limit, or else no larger than it was.
pub spec fn is_kept(limit: Limit, before: Catalog, after: Catalog) -> Bool {
  any now: Integer? {
    is_figure(after, limit, now)
      and (not exceeds(now, limit.allowed) or any was: Integer? {
        is_figure(before, limit, was) and not is_over_and_larger(limit, was, now)
      })
  }
}

// The limits whose figures a change would leave both over them and larger than they were.
pub fn broken_by(before: Catalog, after: Catalog, limits: [Limit]) -> List<Broken> {
  claim every found in result {
    limits.has(found.now.limit) and found.is_true_of(before, after)
  }

  claim every limit in limits {
    is_kept(limit, before, after) or result.any(found => found.now.limit == limit)
  }

  over = measure(after, limits).filter(item => item.is_over())
  were = figures_of(before, over.map(item => item.limit))
  List
    .filled_by(over.size, at => Broken { now: over[at], was: were[at] })
    .filter(found => is_larger(found.now.figure, found.was))
}

pub data OverLimit { after: Catalog, broken: List<Broken> }
