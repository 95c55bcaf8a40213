import server/scenarios { wait }
import ./account { joined }
import ./club { card_of, free_dance, list_of, new_coach, new_session, new_skater, request }
import ./main { play }
import ./pairs

with scenarios

test "requests are listed in rounds, with a line where time runs out" {
  play(() => {
    cora = new_coach()
    (ann, bo, id) =
      (new_skater(cora, "Ann", "A"), new_skater(cora, "Bo", "B"), new_session(cora, 1h))
    for _ in 0..3 { request(ann.client, id, ann.pair_id) }
    request(bo.client, id, bo.pair_id)
    expect list_of(bo.client, id) == "A1 B1 A2 | A3"

    first = card_of(cora, id, "A1")
    _ = ann.client.send(Server.requests.change(first.id, Edit.of(first.music, free_dance(250))))
    expect list_of(bo.client, id) == "A1 B1 | A2 A3"
    expect cora.send(Server.requests.withdraw(Seen.of(first))) fails e
      and e.code == "changed_elsewhere"

    bo.client.send(Server.requests.withdraw(Seen.of(card_of(cora, id, "B1"))))
    expect list_of(bo.client, id) == "A1 A2 | A3"
  })
}

test "nobody but a pair and the coaches can touch its requests" {
  play(() => {
    cora = new_coach()
    (ann, bo, id) =
      (new_skater(cora, "Ann", "A"), new_skater(cora, "Bo", "B"), new_session(cora, 1h))
    request(new_coach("Dan"), id, ann.pair_id)
    card = card_of(cora, id, "A1")
    for other in [copy bo.client, joined("mal")] {
      expect request(other, id, ann.pair_id) fails e and e.kind is :forbidden
      expect other.send(Server.requests.withdraw(Seen.of(card))) fails e and e.kind is :forbidden
      expect other.send(Server.requests.change(card.id, Edit.of(card.music, free_dance(1)))) fails e
        and e.kind is :forbidden
    }
  })
}

test "a pair can't have a fifth turn waiting, or ask once the time is over" {
  play(() => {
    cora = new_coach()
    (ann, bo, id) =
      (new_skater(cora, "Ann", "A"), new_skater(cora, "Bo", "B"), new_session(cora, 0m))
    for _ in 0..4 { request(ann.client, id, ann.pair_id) }
    expect request(ann.client, id, ann.pair_id) fails e and e.message.contains("up to 4 turns")
    wait(10m)
    expect request(bo.client, id, bo.pair_id) fails e and e.message.contains("time is over")
  })
}

test "retiring a pair withdraws its waiting turns" {
  play(() => {
    cora = new_coach()
    (ann, bo, id) =
      (new_skater(cora, "Ann", "A"), new_skater(cora, "Bo", "B"), new_session(cora, 1h))
    for pair_id in [ann.pair_id, bo.pair_id] { request(cora, id, pair_id) }
    cora.send(Server.pairs.retire(ann.pair_id, Seen.of(cora.send(Server.pairs.list())[0].details)))
    expect list_of(cora, id) == "B1 |"
    expect request(cora, id, ann.pair_id) fails e and e.message == "That pair has been retired."
  })
}
