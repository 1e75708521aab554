import ../testing/saves { junk }

fn streaks_in(text: Str) -> List<(Drill, Int)> {
  found = read(text) else panic("any text gives some streaks")
  expect found.was_damaged
  Drill.all.filter(drill => found.get(drill) > 0).map(drill => (drill, found.get(drill)))
}

test "junk for a streak, its sound or its whole entry costs only that streak" {
  bad = each(junk + ["4"])
  entry = each("[\"re\",{bad}]", "[{bad},2]", bad)
  expect streaks_in("\{\"streaks\":[[\"do\",3],{entry},[\"mi_la\",1]]}") == [(:do, 3), (:mi_la, 1)]
}

test "a sound that's listed twice keeps its first streak, and an unknown name costs nothing" {
  expect streaks_in(`{"streaks":[["do",1],["do",3],["re",2]]}`) == [(:do, 1), (:re, 2)]
  expect streaks_in(`{"tempo":3,"streaks":[["do",1]],"was_damaged":"no"}`) == [(:do, 1)]
}

test "text that isn't a save of streaks has none" {
  expect streaks_in(each("", "[]", "null", `{"streaks":7}`, `{"streaks":[["do",3`)) == []
}
