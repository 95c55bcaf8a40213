import test_tabs
import time
import server/scenarios { wait }
import ./club { details_at, new_coach, new_session, new_skater }
import ./main { play }

with scenarios

test "a session can't be in the past, years away, or on top of another" {
  play(() => {
    cora = new_coach()
    (_, later) = (new_session(cora, 1h), new_session(cora, 24h))
    mistakes: List<(Duration, Text)> = [
      (-10m, "That time has already passed."),
      (20_000h, "That's over two years away. Check the date."),
      (51m, "That would overlap another session, “Practice”."),
      (69m, "That would overlap another session, “Practice”."),
    ]

    for (offset, message) in mistakes {
      expect new_session(cora, offset) fails e and e.message == message
      moving = Server.sessions.change(later, Edit.of(details_at(24h), details_at(offset)))
      expect cora.send(moving) fails e and e.message == message
    }

    _ = (new_session(cora, 50m), new_session(cora, 70m))
  })
}

test "a start at either end of time is refused" {
  play(() => {
    var details = details_at(0m)
    details.time.starts = Moment.from_ms(each(time.min_millis, time.max_millis))
    expect new_coach().send(Server.sessions.post(details, [])) fails e and e.kind is :invalid
  })
}

test "if one repeat clashes, none of them is posted" {
  play(() => {
    cora = new_coach()
    _ = new_session(cora, 169h)
    expect cora.send(Server.sessions.post(details_at(1h), [details_at(169h).time.starts])) fails e
      and e.kind is :invalid
    _ = new_session(cora, 1h)
  })
}

test "only its own coach changes a session, and only a coach can take it over" {
  play(() => {
    (cora, dan) = (new_coach(), new_coach("Dan"))
    (ann, id) = (new_skater(cora, "Ann", "Ann & Al").client, new_session(cora, 1h))
    moving = Server.sessions.change(id, Edit.of(details_at(1h), details_at(2h)))
    expect new_session(ann, 5h) fails e and e.kind is :forbidden
    expect ann.send(Server.sessions.take_over(id)) fails e and e.kind is :forbidden
    for other in [copy ann, copy dan] {
      expect other.send(moving) fails e and e.kind is :forbidden
      expect other.send(Server.sessions.start_now(id)) fails e and e.kind is :forbidden
    }

    dan.send(Server.sessions.take_over(id))
    expect cora.send(moving) fails e and e.message == "Only this session's coach can do that."
    expect dan.send(moving) == details_at(2h)
  })
}

test "a session can't be started ahead of an earlier one" {
  play(() => {
    cora = new_coach()
    (_, second) = (new_session(cora, 1h), new_session(cora, 24h))
    wait(2h)
    expect cora.send(Server.sessions.start_now(second)) fails e
      and e.message.contains("earlier session")
  })
}

test "a coach takes over a session on its screen, and cancels it" with test_tabs {
  play(() => {
    id = new_session(new_coach(), 1h)
    tab = new_coach("Dan").open_tab("/sessions/{id}")
    expect not tab.is_visible("More for this session")
    for button in [
      "Take over",
      "Take it over",
      "More for this session",
      "Cancel the session",
      "Cancel it",
    ] {
      tab.click(button)
    }

    expect tab.address() == "/" and tab.is_visible("No session is coming up.")
  })
}
