import test_tabs { css }
import server/scenarios { anonymous }
import ./account { joined }
import ./club { finish_session, mark_as, new_coach, new_pair, new_session, new_skater, request }
import ./main { play }
import ./people

with scenarios

test "only coaches and skaters in a pair see the pairs" {
  play(() => {
    cora = new_coach()
    _ = new_pair(cora, "Zoe & Zak")
    ann = new_skater(cora, "Ann", "Ann & Al")
    listed = ann.client.send(Server.pairs.list())
    expect listed.map(pair => "{pair.details.name} {pair.is_mine}")
      == ["Ann & Al true", "Zoe & Zak false"]
    expect joined("mal").send(Server.pairs.list()) fails e and e.kind is :forbidden
    expect anonymous().send(Server.pairs.list()) fails e and e.kind is :signed_out

    cora.send(Server.pairs.retire(ann.pair_id, Seen.of(listed[0].details)))
    expect ann.client.send(Server.pairs.list()) fails e and e.kind is :forbidden
  })
}

test "a skater can't add, change or retire a pair, even their own" {
  play(() => {
    ann = new_skater(new_coach(), "Ann", "Ann & Al")
    saved = PairDetails { name: "Ann & Al", skater_ids: [ann.id] }
    other = PairDetails { name: "Ann again", skater_ids: [] }
    expect ann.client.send(Server.pairs.add(other)) fails e and e.kind is :forbidden
    expect ann.client.send(Server.pairs.change(ann.pair_id, Edit.of(saved, other))) fails e
      and e.kind is :forbidden
    expect ann.client.send(Server.pairs.retire(ann.pair_id, Seen.of(saved))) fails e
      and e.kind is :forbidden
  })
}

test "two pairs can't share a name or a skater" {
  play(() => {
    cora = new_coach()
    ann = new_skater(cora, "Ann", "Ann & Al")
    mistakes: List<(PairDetails, Text)> = [
      (PairDetails { name: "ann & AL", skater_ids: [] }, "Another pair has that name."),
      (PairDetails { name: "New", skater_ids: [ann.id] }, "Ann already skates in Ann & Al."),
      (PairDetails { name: "New", skater_ids: [ann.id, ann.id] }, "Choose two different skaters."),
      (
        PairDetails { name: "New", skater_ids: ["nobody"] },
        "One of those skaters no longer has an account.",
      ),
    ]

    for (details, message) in mistakes {
      expect cora.send(Server.pairs.add(details)) fails e and e.message == message
    }
  })
}

test "a pair's second skater can't be in another pair either" {
  play(() => {
    (cora, ann_id, bo_id) = (new_coach(), people.invited("Ann").1, people.invited("Bo").1)
    _ = cora.send(Server.pairs.add(PairDetails { name: "A", skater_ids: [ann_id, bo_id] }))
    expect cora.send(Server.pairs.add(PairDetails { name: "B", skater_ids: [bo_id] })) fails e
      and e.message == "Bo already skates in A."
  })
}

test "withdrawing an invitation takes that skater out of their pair" {
  play(() => {
    cora = new_coach()
    cora.send(Server.people.invite("Ann", "ann@example.com", :skater))
    ann_ids = cora.send(Server.pairs.unpaired()).filter(it => it.name == "Ann").map(it => it.id)
    _ = cora.send(Server.pairs.add(PairDetails { name: "A", skater_ids: [ann_ids[0]] }))
    cora.send(Server.people.withdraw(ann_ids[0]))
    expect cora.send(Server.pairs.list())[0].details.skater_ids.is_empty()
  })
}

test "a share leaves out all but the last ten sessions" {
  play(() => {
    cora = new_coach()
    (a, first) = (new_pair(cora, "A"), new_session(cora, -5m))
    request(cora, first, a)
    mark_as(cora, first, "A1", :played)
    finish_session(cora, first)
    for later in 1..=10 {
      finish_session(cora, new_session(cora, 0m))
      expect cora.send(Server.pairs.list())[0].share.played == if later < 10 { 1 } else { 0 }
    }
  })
}

// ## Through the page

test "a coach pairs two newcomers, renames the pair, and retires it" with test_tabs {
  play(() => {
    _ = (joined("ann"), joined("bo"), joined("cy"))
    tab = new_coach().open_tab("/pairs")
    expect tab.texts(css(".alert")) == ["Waiting to be put in a pair: ann, bo, and cy"]
    tab.click("Add a pair")
    tab.type("Name on the list", "Ann & Bo")
    for name in ["ann", "bo"] {
      tab.type("Their accounts", name)
      tab.click("{name} ({name}@example.com)")
    }

    tab.type("Their accounts", "cy")
    expect tab.has_text(css("dialog"), "A pair has two skaters.")
    tab.type("Their accounts", "")
    tab.click("Add pair")
    expect tab.texts(css(".alert")) == ["Waiting to be put in a pair: cy"]

    tab.click("More for Ann & Bo")
    tab.click("Edit pair")
    tab.type("Name on the list", "Annie & Bo")
    tab.click("Save")
    expect tab.texts(css(".two-lines > *")) == ["Annie & Bo", "ann and bo"]

    tab.click("More for Annie & Bo")
    tab.click("Retire pair")
    tab.click("Retire")
    expect tab.is_visible("There are no pairs yet.")
  })
}

test "each pair's share counts what happened in finished sessions" with test_tabs {
  play(() => {
    cora = new_coach()
    (a, b, id) = (new_pair(cora, "A"), new_pair(cora, "B"), new_session(cora, 0m))
    for _ in 0..3 { request(cora, id, a, 125) }
    for _ in 0..4 { request(cora, id, b) }
    for label in ["A1", "A2"] { mark_as(cora, id, label, :played) }
    mark_as(cora, id, "B1", :passed)
    finish_session(cora, id)
    tab = cora.open_tab("/pairs")
    figures = tab.texts(css("tbody td:not(:first-child):not(:last-child)"))
    expect figures == ["2", "0", "1", "4:10", "0", "1", "3", "0:00"]
  })
}
