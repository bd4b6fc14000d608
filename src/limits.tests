import ./model { DrawnLimit }
import ./samples { Sketch }

test "figures and broken limits agree with a plain model" (
  before: Sketch,
  after: Sketch,
  drawn: [DrawnLimit; 8],
) {
  declared = Map
    .of(drawn.map(each => each.limit()), limit => ((limit.operation, limit.kind), limit))
    .values()
  (was, now) = (before.catalog(), after.catalog())
  measured = measure(now, declared)
  expect measured.map(item => item.limit) == model.in_order(now, declared)
  for item in measured {
    expect item.figure.map(samples.small) == model.figure_of(now, item.limit)
    expect item.is_over() == model.is_over(now, item.limit)
  }

  broken = broken_by(was, now, declared)
  expect broken.map(found => found.now.limit) == model.broken_by(was, now, declared)
  for found in broken {
    expect measured.has(found.now)
    expect found.was.map(samples.small) == model.figure_of(was, found.now.limit)
  }

  // Nobody is ever stuck: leaving things as they are breaks no limit, however low it is.
  expect broken_by(now, now, declared).is_empty()
}
