test "a tab that has only been looked at has nothing to keep, even when its sand has slid" {
  var ledger = Ledger()
  ledger.give_breeze_a_turn()
  now = Edition { slides: 40 }
  expect not ledger.is_due(now, true) and not ledger.has_unkept_change(now)
}

test "a change is kept at once, and again without asking when its sand has come to rest" {
  var ledger = Ledger()
  raked = Edition { changes: 1 }
  expect ledger.is_due(raked, false)
  expect ledger.offer(raked)
  expect ledger.has_unkept_change(raked) and not ledger.hear_answer(true)

  slid = Edition { changes: 1, slides: 9 }
  expect not ledger.is_due(slid, false) and ledger.is_due(slid, true)
  expect not ledger.has_unkept_change(slid)
}

test "a change that's made while the browser is answering isn't taken for kept" {
  var ledger = Ledger()
  expect ledger.offer(Edition { changes: 1 })
  _ = ledger.hear_answer(true)
  expect ledger.has_unkept_change(Edition { changes: 2 })
  expect ledger.is_due(Edition { changes: 2 }, false)
}

test "weathering waits for its turn, is nothing to lose, and gives way to another tab" {
  var ledger = Ledger()
  blown = Edition { gusts: 5 }
  expect not ledger.is_due(blown, true) and not ledger.has_unkept_change(blown)
  ledger.give_breeze_a_turn()
  expect ledger.is_due(blown, true)
  ledger.give_way()
  expect not ledger.is_due(blown, true) and not ledger.is_due(Edition { gusts: 6 }, true)
}

test "the light is kept and asked about, except from another tab's keeping until the next change" {
  var ledger = Ledger()
  lit = Edition { lights: 1 }
  expect ledger.is_due(lit, false) and ledger.has_unkept_change(lit)
  ledger.give_way()
  expect not ledger.offer(lit) and not ledger.has_unkept_change(lit)

  expect ledger.offer(Edition { changes: 1, lights: 1 }) and not ledger.hear_answer(true)
  relit = Edition { changes: 1, lights: 2 }
  expect ledger.is_due(relit, false) and ledger.has_unkept_change(relit)
}

test "a failure is told once, and tried again only at the next change" {
  var ledger = Ledger(), told = List<Bool>()
  for index, is_kept in [false, false, true, false] {
    now = Edition { changes: index + 1 }
    expect ledger.is_due(now, true)
    expect ledger.offer(now)
    told.push(ledger.hear_answer(is_kept))
    expect ledger.has_unkept_change(now) != is_kept
    expect ledger.is_due(Edition { ..now, slides: 1 }, true) == is_kept
  }

  expect told == [true, false, false, true]
}
