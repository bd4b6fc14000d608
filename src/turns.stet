// A report waits its turn, loads what it needs from one snapshot, and is then worked out while
// other requests run.
import error
import server/db { Tx }
import server/http { Request }
import server/marks
import server/slots
import ./access { Reader }
import ./catalog { Catalog }
import ./limits { Limit }
import ./storage

// A report of the largest catalog takes tens of MB, so the others wait, and accounts take turns.
const max_reports_at_once = 4

pub fn with_catalog<View: Copy + Owned>(
  reader: Reader,
  request: Request,
  view: pure fn(Catalog) -> View fails error.Error,
) -> View {
  take_turn(reader, () => {
    catalog = current(reader, tx => storage.load(edit tx, reader))
    request.compute(() => view(catalog))
  })
}

pub fn with_limits<View: Copy + Owned>(
  reader: Reader,
  request: Request,
  view: pure fn(Catalog, [Limit]) -> View fails error.Error,
) -> View {
  take_turn(reader, () => {
    (catalog, declared) =
      current(reader, tx => (storage.load(edit tx, reader), storage.load_limits(edit tx, reader)))
    request.compute(() => view(catalog, declared))
  })
}

fn take_turn<View: Owned>(reader: Reader, report: fn() -> View fails error.Error) -> View {
  slots.run_when_free("reports", () => max_reports_at_once, 25s, report) else {
    db.snapshot(tx => access.check_token(edit tx, reader))  // A 401 comes first.
    fail error.new(503, "too many reports are waiting")
  }
}

fn current<Loaded: Owned>(reader: Reader, load: marks.Snapshot<Tx, Loaded>) -> Loaded {
  db.snapshot(tx => {
    access.check_token(edit tx, reader)  // It may have ended while the report waited.
    load(edit tx)
  })
}
