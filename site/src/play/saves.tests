test parish_of {
  "bounds/6"       => 6
  "bounds/999999"  => 999_999
  "bounds"         => none
  "bounds-muted"   => none
  "bounds/06"      => none
  "bounds/0"       => none
  "bounds/1000000" => none
}

type Parish = Int where 1 <= it <= 6

fn entry_text(parish: Int, progress: Progress) -> Text {
  best = progress.best.map(it => ",\"best\":{it}") else ""
  "[{parish},\{\"moves\":{json.encode(progress.moves)}{best}}]"
}

test "whatever stands in the place of one game of an old save, the others are read as they were" (
  games: Map<Parish, Progress>,
  damaged: Parish,
  rubbish: json.Sample,
) {
  var entries = List<Text>()
  for parish, progress in games {
    entries.push(
      if parish == damaged {
        "[{parish},[{rubbish.tree().json()}]]"
      } else {
        entry_text(parish, progress)
      }
    )
  }

  shared = try read_shared(`{"parishes":[` + entries.join(",") + "]}")
  expect shared.parishes.keys() == games.keys().map(it => Int(it)) and shared.loss is none
  for parish, progress in games {
    expect shared.damaged.has(parish) == (parish == damaged)
    expect shared.parishes[parish] == if parish == damaged { Progress {} } else { progress }
  }
}

test "an old save that has no list of entries is all lost" {
  text = each(
    "",
    "not JSON",
    "[]",
    `{}`,
    `{"parshes":[[6,{"moves":[]}]]}`,
    `{"parishes":[[6,{"moves":[]}]`,
  )
  expect read_shared(text) == SharedSave { loss: :everything }
}

test "an entry that has its number, but too few parts or too many, is that parish's damage" {
  shared = try read_shared(`{"parishes":[[3],[6,{"moves":[]},0]]}`)
  expect shared.damaged == Set.of([3, 6]) and shared.loss is none
}

test "there's no guessing which of two entries for one parish is its own" {
  shared = try read_shared(`{"parishes":[[6,{"moves":[],"best":37}],[6,{"moves":[],"best":20}]]}`)
  expect shared.damaged.has(6) and shared.loss == :entries(1)
}
