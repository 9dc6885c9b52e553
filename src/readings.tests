import ./samples { date }

fn settled(sent: [(Status, Mm?)]) -> (Status, Mm?) {
  day = date("2026-10-01")
  all = sent.map(((status, mm)) => Reading { date: day, status, mm })
  history = settle(all)
  expect settle(all.reversed()) == history
  kept = history.get(day) else panic("the day has readings")
  (kept.status, kept.mm)
}

test "a final reading replaces preliminary ones, even if it has no amount" {
  expect settled([(:preliminary, 12)]) == (:preliminary, 12)
  expect settled([(:preliminary, 12), (:final, 0)]) == (:final, 0)
  expect settled([(:preliminary, 12), (:preliminary, 3), (:final, 5)]) == (:final, 5)
  expect settled([(:preliminary, 12), (:final, none)]) == (:final, none)
}

test "readings that disagree leave the day without data" {
  expect settled([(:final, 3), (:final, 3)]) == (:final, 3)
  expect settled([(:final, 0), (:final, 3), (:final, 3)]) == (:final, none)
}
