import ./turn { sample_turn }

fn listed(ids: [Text]) -> List<Text> {
  in_rounds(ids.map(id => sample_turn(id))).map(entry => entry.turn.id)
}

test "first turns come before second turns, each in order of priority" {
  expect listed([]).is_empty()
  expect listed(["b1", "b2", "b3", "a1", "c1", "c2", "a2"])
    == ["b1", "a1", "c1", "b2", "c2", "a2", "b3"]
}

test "a pair's second turn stays a second turn once their first is marked" {
  turns = [sample_turn("a1", outcome: each(:played, :passed)), sample_turn("a2"), sample_turn("b1")]
  expect in_rounds(turns).map(entry => entry.turn.id) == ["a1", "b1", "a2"]
}

type PairLetter = a | b | c | d

test "it matches going round the pairs, one turn each at a time" (requests: List<PairLetter>) {
  ids: List<Text> = List.filled_by(requests.size, i => "{requests[i].name}{i}")
  var left = copy ids, expected = List<Text>()
  while not left.is_empty() {
    var served = List<u8>(), later = List<Text>()
    for id in left {
      if served.has(id[0]) { later.push(id) } else { expected.push(id) }
      served.push(id[0])
    }

    left = later
  }

  expect listed(ids) == expected
}
