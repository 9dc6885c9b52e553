import ./samples { date }

fn settled(sent: [(Status, Mm?)]) -> (Status, Amount) {
  day = date("2026-10-01")
  all = sent.map(((status, mm)) => Reading { date: day, status, mm })
  history = settle(all)
  expect settle(all.reversed()) == history
  kept = history.get(day) else panic("the day has readings")
  (kept.status, kept.amount)
}

test "a final reading replaces preliminary ones, even if it has no amount" {
  expect settled([(:preliminary, 12)]) == (:preliminary, :agreed(12))
  expect settled([(:preliminary, 12), (:final, 0)]) == (:final, :agreed(0))
  expect settled([(:preliminary, 12), (:preliminary, 3), (:final, 5)]) == (:final, :agreed(5))
  expect settled([(:preliminary, 12), (:final, none)]) == (:final, :gap)
}

test "readings that disagree leave the day without data" {
  expect settled([(:final, 3), (:final, 3)]) == (:final, :agreed(3))
  expect settled([(:final, 0), (:final, 3), (:final, 3)]) == (:final, :disputed)
  expect settled([(:final, 3), (:final, none), (:final, none)]) == (:final, :disputed)
  expect settled([(:final, none), (:final, none)]) == (:final, :gap)
}
