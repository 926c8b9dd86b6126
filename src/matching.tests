const noon = Moment.from_seconds(1_800_000_000)

fn taking(volume: Volume, limits: [(Str, Hours)]) -> Need {
  Need { volume, limits: Map.of(limits, ((kind_id, hours)) => (Text(kind_id), hours)) }
}

fn need(volume: Volume, hours: Hours = 48) -> Need { taking(volume, [("plain", hours)]) }

fn other(id: Str, take wanted: Need) -> Waiting { Waiting { id, need: wanted } }

fn stock(id: Str, free: Amount, age: Duration = 2h) -> Stock {
  Stock { id, kind_id: "plain", collected_at: noon - age, free }
}

fn ids(requests: [Waiting]) -> List<Text> { requests.map(it => copy it.id) }

fn best(wanted: Need, stocks: [Stock], others: [Waiting] = []) -> Prospect {
  copy prospects(wanted, stocks, others, noon)[0]
}

test "the last drop and the last moment both count" {
  expect fit(need(100, hours: 8), stock("a", 100, age: 8h), noon) is :suitable
  expect fit(need(100, hours: 8), stock("a", 99, age: 8h), noon) is :too_little
  expect fit(need(100, hours: 8), stock("a", 100, age: 8h + 1ms), noon) is :too_old
  expect prospects(need(100), [], [], noon).is_empty()
}

test "the freshest suitable bottle is suggested, and of two as fresh, the emptier" {
  stocks = [
    stock("old", 900, age: 9h),
    stock("full", 900),
    stock("low", 300),
    stock("dry", 50, age: 1h),
  ]
  expect prospects(need(200), stocks, [], noon).map(it => copy it.stock.id)
    == ["low", "full", "old", "dry"]
}

fn of_kind(kind_id: Str, free: Amount, age: Duration = 2h) -> Stock {
  Stock { ..stock(kind_id, free, age: age), kind_id }
}

test "the latest start time wins, and the wrong kinds come last, freshest first" {
  stocks = [
    of_kind("nitric", 100, age: 2h),
    of_kind("sterile", 900, age: 1h),
    of_kind("amber", 900, age: 5h),
    of_kind("plain", 300, age: 3h),
    of_kind("acid", 900, age: 6h),
  ]
  found = prospects(taking(200, [("plain", 24), ("acid", 28), ("amber", 4)]), stocks, [], noon)
  expect found.map(it => "{it.stock.id} {it.fit.name}") == [
    "acid suitable", "plain suitable", "amber too_old", "sterile wrong_kind", "nitric wrong_kind",
  ]
}

test "an older bottle is suggested if another request needs the fresh one" {
  stocks = [stock("fresh", 250), stock("old", 250, age: 9h)]
  found = prospects(need(200), stocks, [other("coli", need(100, hours: 8))], noon)
  expect found[0].stock.id == "old" and found[0].left_short.is_empty()
  expect ids(found[1].left_short) == ["coli"]
}

test "a request that has no bottle anyway isn't said to be left short" {
  others = [
    other("huge", need(900)),
    other("late", need(100, hours: 1)),
    other("exact", need(300)),
    other("over", need(301)),
  ]
  expect ids(best(need(200), [stock("a", 500)], others: others).left_short) == ["over"]
}

test "requests that each fit, but not together, are crowded" {
  others = [other("y", need(200)), other("z", need(200))]
  tight = best(need(200), [stock("a", 599)], others: others)
  expect tight.left_short.is_empty() and ids(tight.crowded) == ["y", "z"]
  expect best(need(200), [stock("a", 600)], others: others).crowded.is_empty()
}

test "a bottle that no other request could use crowds nobody" {
  others = [other("y", need(200, hours: 8)), other("z", need(200, hours: 8))]
  chosen = best(need(50), [stock("fresh", 300), stock("old", 900, age: 9h)], others: others)
  expect chosen.stock.id == "old" and chosen.crowded.is_empty()
}

test "a warning follows shared kinds to the end, whatever their order, and no further" {
  stocks = [of_kind("a", 200), of_kind("b", 100), of_kind("c", 100), of_kind("d", 100)]
  others = [
    other("c", taking(100, [("c", 48)])),
    other("d", taking(100, [("d", 48)])),
    other("bc", taking(100, [("b", 48), ("c", 48)])),
    other("d too", taking(100, [("d", 48)])),
    other("ab", taking(100, [("a", 48), ("b", 48)])),
  ]
  expect best(taking(100, [("a", 48)]), stocks, others: others).crowded.is_empty()
  tight = best(taking(101, [("a", 48)]), stocks, others: others)
  expect tight.left_short.is_empty() and ids(tight.crowded) == ["c", "bc", "ab"]
}

// A slow model, which tries every way of sharing out the bottles.
fn most_served(requests: [Waiting], stocks: [Stock]) -> Int {
  first = requests.first()?.need else return 0
  var most = most_served(requests[1..], stocks)
  for i, bottle in stocks {
    hours = first.limits.get(bottle.kind_id) else continue
    if bottle.free < first.volume or noon - bottle.collected_at > 1h * hours { continue }

    var after = stocks.list()
    after[i].free -= first.volume
    most = max(most, 1 + most_served(requests[1..], after))
  }

  most
}

type Small = Int where 1 <= it <= 9

test "there's a warning whenever accepting means that fewer others can be served" (
  volume: Small,
  bottles: List<(Small, Small)>,
  waiting: List<(Small, Small)>,
) {
  stocks = List.filled_by(
    min(3, bottles.size),
    i => stock("{i}", bottles[i].0 * 2, age: 1h * bottles[i].1),
  )
  others =
    List.filled_by(min(5, waiting.size), i => other("{i}", need(waiting[i].0, hours: waiting[i].1)))
  for found in prospects(need(volume), stocks, others, noon) {
    if found.fit is not :suitable { continue }
    after = stocks.map(it => Stock {
      ..it,
      free: if it.id == found.stock.id { it.free - volume } else { it.free },
    })

    is_warned = not found.left_short.is_empty() or not found.crowded.is_empty()
    if most_served(others, after) < most_served(others, stocks) { expect is_warned }

    // With one bottle there's only one way to share it, so no warning is needless.
    if stocks.size == 1 and not found.crowded.is_empty() {
      expect most_served(found.crowded, after) < found.crowded.size
    }
  }
}

type KindNumber = Int where 0 <= it <= 3

test "with several kinds too, there's a warning whenever fewer others can be served" (
  volume: Small,
  bottles: List<(KindNumber, Small)>,
  waiting: List<(KindNumber, KindNumber, Small)>,
) {
  stocks = List.filled_by(min(4, bottles.size), i => Stock {
    ..of_kind("{bottles[i].0}", bottles[i].1 * 2),
    id: "{i}",
  })

  others = List.filled_by(min(5, waiting.size), i => {
    (first, second, needed) = waiting[i]
    other("{i}", taking(needed, [("{first}", 48), ("{second}", 48)]))
  })

  wanted = taking(volume, [("0", 48), ("1", 48)])
  found = prospects(wanted, stocks, others, noon)
  for it in found.filter(it => it.fit is :suitable) {
    var after = copy stocks
    after[it.stock.id.to_int() else never].free -= volume
    is_warned = not it.left_short.is_empty() or not it.crowded.is_empty()
    if most_served(others, after) < most_served(others, stocks) { expect is_warned }
  }

  // Requests that share no kind with these change no warning, though they can't both be served.
  apart = [other("y", taking(9, [("apart", 48)])), other("z", taking(9, [("apart", 48)]))]
  with_those = prospects(wanted, stocks + [of_kind("apart", 9)], others + apart, noon)
  expect with_those.filter(it => it.stock.id != "apart") == found
}
