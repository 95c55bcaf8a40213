import server/scenarios { anonymous }
import ./account { joined }
import ./club { new_coach, new_pair, new_skater }
import ./main { play }

with scenarios

test "only coaches and skaters in a pair see the pairs" {
  play(() => {
    cora = new_coach()
    _ = new_pair(cora, "Zoe & Zak")
    ann = new_skater(cora, "Ann", "Ann & Al")
    listed = ann.client.send(Server.pairs.list())
    expect listed.map(pair => "{pair.details.name} {pair.is_mine}")
      == ["Ann & Al true", "Zoe & Zak false"]
    expect joined("mal").send(Server.pairs.list()) fails e and e.kind is :forbidden
    expect anonymous().send(Server.pairs.list()) fails e and e.kind is :signed_out

    cora.send(Server.pairs.retire(ann.pair_id, Seen.of(listed[0].details)))
    expect ann.client.send(Server.pairs.list()) fails e and e.kind is :forbidden
  })
}

test "a skater can't add, change or retire a pair, even their own" {
  play(() => {
    ann = new_skater(new_coach(), "Ann", "Ann & Al")
    saved = PairDetails { name: "Ann & Al", skater_ids: [ann.id] }
    other = PairDetails { name: "Ann again", skater_ids: [] }
    expect ann.client.send(Server.pairs.add(other)) fails e and e.kind is :forbidden
    expect ann.client.send(Server.pairs.change(ann.pair_id, Edit.of(saved, other))) fails e
      and e.kind is :forbidden
    expect ann.client.send(Server.pairs.retire(ann.pair_id, Seen.of(saved))) fails e
      and e.kind is :forbidden
  })
}

test "two pairs can't share a name or a skater" {
  play(() => {
    cora = new_coach()
    ann = new_skater(cora, "Ann", "Ann & Al")
    mistakes: List<(PairDetails, Text)> = [
      (PairDetails { name: "ann & AL", skater_ids: [] }, "Another pair has that name."),
      (PairDetails { name: "New", skater_ids: [ann.id] }, "Ann already skates in Ann & Al."),
      (PairDetails { name: "New", skater_ids: [ann.id, ann.id] }, "Choose two different skaters."),
      (
        PairDetails { name: "New", skater_ids: ["nobody"] },
        "One of those skaters no longer has an account.",
      ),
    ]

    for (details, message) in mistakes {
      expect cora.send(Server.pairs.add(details)) fails e and e.message == message
    }
  })
}
