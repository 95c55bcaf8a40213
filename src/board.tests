// What a session's screen shows. Every figure here was worked out by hand.
import test_tabs { css }
import server/scenarios { TestClient, becomes_true, wait }
import ./club {
  details_at, finish_session, mark_as, new_coach, new_pair, new_session, new_skater, request,
}
import ./main { play }
import ./sessions

with scenarios, test_tabs

// Twelve minutes from 10:00, with 30 seconds between turns. Returns Bo, and the session's id.
fn full_session(coach: TestClient) -> (TestClient, Text) {
  var details = details_at(1h, 12)
  details.time.changeover = 30
  id = coach.send(Server.sessions.post(details, []))
  (a, bo, c) = (new_pair(coach, "A"), new_skater(coach, "Bo", "B"), new_pair(coach, "C"))
  request(coach, id, a, 170)
  request(coach, id, bo.pair_id, 240)
  request(coach, id, bo.pair_id, 30)
  request(coach, id, a, 150)
  request(coach, id, c, 100)
  (bo.client, id)
}

test "a skater sees the order, the times, the line and their own turns" {
  play(() => {
    (bo, id) = full_session(new_coach())
    tab = bo.open_tab("/sessions/{id}")
    expect tab.texts(css("hgroup p")) == ["Monday, Mar 1 · 10:00 AM to 10:12 AM · Cora"]
    expect tab.texts(css(".above .name > *")) == ["A", "B", "You", "C"]
    expect tab.texts(css(".above .when")) == ["10:00 AM", "10:03 AM", "10:07 AM"]
    expect tab.texts(css(".line")) == ["Time runs out at 10:12 AM"]
    expect tab.texts(css(".below .name > *")) == ["A", "Second turn", "B", "You", "Second turn"]
    expect tab.texts(css(".below small")) == ["Free dance · 2:30", "Free dance · 0:30"]
    expect tab.texts(css(".my-turns strong")) == ["10:03 AM", "Below the line"]
    expect tab.is_visible("1 turn before yours")
    expect tab.texts(css(".totals dd")) == ["12:00", "0:00", "8:30", "3:00"]
    expect tab.attribute(css("rect.mine"), "x") == "200"
      and tab.attribute(css("rect.mine"), "width") == "240"
  })
}

test "the line is drawn just after the last turn that fits" {
  play(() => {
    cora = new_coach()
    (a, id) = (new_pair(cora, "A"), new_session(cora, 1h))
    line = "Time runs out at 10:10 AM"
    for _ in 0..2 { request(cora, id, a, 300) }
    expect drawn(cora, id) == "A, A, {line}"
    request(cora, id, new_pair(cora, "B"), 1)
    expect drawn(cora, id) == "A, B, {line}, A"
    wait(2h)
    expect drawn(cora, id) == "{line}, A, B, A"
  })
}

fn drawn(who: TestClient, id: Str) -> Text {
  who.open_tab("/sessions/{id}").texts(css(".turns strong, .turns .line")).join(", ")
}

test "an open screen follows the coach's marks, and the clock" {
  play(() => {
    cora = new_coach()
    (bo, id) = full_session(cora)
    wait(64m)
    tab = bo.open_tab("/sessions/{id}")
    mark_as(cora, id, "A1", :played)
    expect becomes_true(3s, () => tab.texts(css(".above .when")) == ["10:04 AM", "10:09 AM"])
    expect tab.texts(css(".done .name > *")) == ["A", "Played"] and tab.is_visible("You're first")
    expect tab.texts(css(".totals dd")) == ["12:00", "2:50", "5:40", "3:00"]

    wait(6m)
    expect tab.texts(css(".below strong")) == ["C", "A", "B"]
    wait(3m)
    expect tab.is_visible("Time is up") and tab.count(css(".above")) == 0
    expect tab.attribute(css("rect.gone"), "width") == "720"
  })
}

test "a finished session shows how each turn went, and the next shows those that were carried" {
  play(() => {
    cora = new_coach()
    ((bo, id), next) = (full_session(cora), new_session(cora, 24h))
    wait(1h)
    for label in ["A1", "A2"] { mark_as(cora, id, label, :played) }
    mark_as(cora, id, "B1", :passed)
    finish_session(cora, id)
    tab = bo.open_tab("/sessions/{id}")
    expect tab.texts(css(".done strong")) == ["A", "B", "C", "A", "B"]
    expect tab.texts(css(".done .badge:last-child"))
      == ["Played", "Passed", "Left unplayed", "Played", "Left unplayed"]
    tab.visit("/sessions/{next}")
    expect tab.texts(css(".above .name > *"))
      == ["C", "Left unplayed last time", "B", "You", "Carried over"]
  })
}

test "each person is offered just what they may do" {
  play(() => {
    (cora, dan) = (new_coach(), new_coach("Dan"))
    (bo, id) = full_session(cora)
    wait(1h)
    expect offered(cora, id) == "ask ABC, change ABCAB, mark ABC, run true, take over false"
    expect offered(dan, id) == "ask ABC, change ABCAB, mark , run false, take over true"
    expect offered(bo, id) == "ask B, change BB, mark , run false, take over false"
    wait(1h)
    expect offered(cora, id) == "ask , change ABCAB, mark ABC, run true, take over false"
    finish_session(cora, id)
    expect offered(dan, id) == "ask , change , mark , run false, take over false"
  })
}

fn offered(who: TestClient, id: Str) -> Text {
  shown = who.send(Server.board.of_session(id))
  turns = shown.above + shown.below + shown.done
  ask = shown.may_request_for.map(it => it.name).join("")
  change = turns.filter(it => it.may_change).map(it => it.pair).join("")
  mark = turns.filter(it => it.may_mark).map(it => it.pair).join("")
  "ask {ask}, change {change}, mark {mark}, run {shown.may_run}, take over {shown.may_take_over}"
}

test "a passed turn isn't counted as music that was played" {
  play(() => {
    cora = new_coach()
    (bo, id) = full_session(cora)
    wait(1h)
    mark_as(cora, id, "A1", :passed)
    expect bo.open_tab("/sessions/{id}").texts(css(".totals dd"))
      == ["12:00", "0:00", "8:40", "0:00"]
  })
}

test "an empty list's icon is centered above its words" {
  play(() => {
    cora = new_coach()
    tab = cora.open_tab("/sessions/{new_session(cora, 1h)}")
    tab.resize(390, 800)
    expect tab.texts(css(".empty")) == ["No turns are waiting."]
    (icon, words) = (tab.bounding_box(css(".empty svg")), tab.bounding_box(css(".empty p")))
    expect icon.y + icon.height + 4.0 <= words.y
    expect ((icon.x + icon.width / 2.0) - (words.x + words.width / 2.0)).abs() <= 1.0
  })
}
