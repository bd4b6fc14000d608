// Short ways for tests to declare operations.
import ./catalog { Catalog }
import ./operation { Attempts, Call, KeyUse, Milliseconds, Name, Operation, Step, Timeout }

pub fn call(
  to: Name,
  attempts: Attempts = 1,
  key: KeyUse = :forward,
  timeout_ms: Timeout = 1000,
  backoff_ms: Milliseconds = 0,
) -> Call {
  Call { to, timeout_ms, attempts, backoff_ms, key }
}

pub fn service(steps: [Step] = [], work_ms: Milliseconds = 0) -> Operation {
  Operation { moves_money: false, work_ms, steps: copy steps }
}

pub fn bank(work_ms: Milliseconds = 0) -> Operation { Operation { moves_money: true, work_ms } }

pub fn catalog_of(operations: [(Name, Operation)]) -> Catalog {
  Catalog.of(Map.of_pairs(operations))
}
