// The times that pairs are told, and the line, as a session goes on.
import test_tabs { css }
import server/scenarios { becomes_true, kill, start }
import ./main { play }
import ./practice { Practice }

with scenarios

// ## Changeovers

test "a session that runs ahead of its changeovers gets the time back" with test_tabs {
  play(() => {
    practice = Practice("A B C D E F G H I", 30)
    practice.change(changeover: 60)
    expect practice.list() == "A1 B1 C1 D1 E1 F1 G1 | H1 I1"
    clocks = ["9:03", "9:06:15", "9:09:30", "9:12:45", "9:16", "9:19:15"]
    for i, wanted in "A1 B1 C1 D1 E1 F1".words().list() { practice.play_at(clocks[i], wanted) }

    expect practice.timed_list() == "G1 9:20:15 H1 9:24:15 | I1"
    rinkside = practice.coach.open_tab("/rinkside")
    practice.play_at("9:22:30", "G1")
    expect practice.timed_list() == "H1 9:23:30 | I1"
    expect becomes_true(3s, () => rinkside.texts(css("h1")) == ["H"])
    practice.play_at("9:25:45", "H1")
    expect practice.timed_list() == "I1 9:26:45 |"
  })
}

test "raising the changeover doesn't charge it to the turns that have been played" {
  play(() => {
    practice = Practice("A B C D E F G H I", 30)
    clocks = ["9:03", "9:06", "9:09", "9:12", "9:15", "9:18"]
    for i, wanted in "A1 B1 C1 D1 E1 F1".words().list() { practice.play_at(clocks[i], wanted) }

    practice.change(changeover: 60)
    expect practice.timed_list() == "G1 9:19 H1 9:23 I1 9:27 |"
    practice.play_at("9:22", "G1")
    expect practice.timed_list() == "H1 9:23 I1 9:27 |"
  })
}

test "music that's stopped early counts at its whole length, and one changeover follows it all" {
  play(() => {
    practice = Practice("A B C")
    practice.change(changeover: 20)
    practice.play_at("9:00:30", "A1")
    expect practice.timed_list() == "B1 9:03:20 C1 9:06:40 |"
    practice.play_at("9:01", "B1")
    expect practice.timed_list() == "C1 9:06:20 |"
  })
}

// ## Undoing "Played"

fn maybe_restart() {
  if each(false, true) {
    kill()
    start([])
  }
}

test "undoing another turn's mark doesn't let the front turn begin before it got there" {
  play(() => {
    practice = Practice("A B C")
    practice.play_at("9:02", "C1")
    practice.wait_until("9:02:30")
    is_put_back = each(true, false)
    if is_put_back { practice.put_back("A1") } else { practice.withdraw("A1") }

    maybe_restart()
    practice.undo_at("9:02:40", "C1")
    expect practice.timed_list()
      == if is_put_back { "B1 9:02:30 C1 9:05:30 | A1" } else { "B1 9:02:30 C1 9:05:30 |" }
  })
}

// B has been on the ice since 9:04, and is marked played by mistake at 9:06.
fn b_is_marked_by_mistake() -> Practice {
  practice = Practice("A B C D")
  practice.play_at("9:04", "A1")
  practice.play_at("9:06", "B1")
  practice
}

test "a turn gets its time back though the next was passed meanwhile, and slips if it's overdue" {
  play(() => {
    practice = b_is_marked_by_mistake()
    practice.wait_until("9:06:05")
    practice.pass("C1")
    practice.undo_at("9:06:10", "C1")
    maybe_restart()
    (clock, expected) = each(("9:06:20", "B1 9:04 C1 9:07 | D1"), ("9:07:30", "B1 9:04:30 | C1 D1"))
    practice.undo_at(clock, "B1")
    expect practice.timed_list() == expected
  })
}

test "a turn gets its time back though the next was put back meanwhile" {
  play(() => {
    practice = b_is_marked_by_mistake()
    practice.wait_until("9:06:10")
    practice.put_back("C1")
    maybe_restart()
    practice.undo_at("9:06:20", "B1")
    expect practice.timed_list() == "B1 9:04 D1 9:07 | C1"
  })
}

test "a mark holds up a turn that has returned only while it stands, whichever came first" {
  play(() => {
    practice = Practice("A B C")
    (first, second) = each(("A1", "C1"), ("C1", "A1"))
    practice.play_at("9:02", first)
    practice.play_at("9:02:10", second)
    if each(true, false) {
      practice.undo_at("9:02:20", "A1")
      expect practice.timed_list() == "A1 9:03 B1 9:06 |"
      practice.undo_at("9:02:30", "C1")
    } else {
      practice.undo_at("9:02:20", "C1")
      practice.undo_at("9:02:30", "A1")
    }

    expect practice.timed_list() == "A1 9:00 B1 9:03 C1 9:06 |"
  })
}

test "a turn that began after a changeover gets that time back, though there's now none" {
  play(() => {
    practice = Practice("A B C")
    practice.change(changeover: 60)
    practice.play_at("9:03", "A1")
    practice.play_at("9:05", "B1")
    practice.change(changeover: 0)
    practice.undo_at("9:05:30", "B1")
    expect practice.timed_list() == "B1 9:04 C1 9:07 |"
  })
}

test "a pair that's skating keeps its time if a mark that pushed it below the line is undone" {
  play(() => {
    practice = Practice("A B C D")
    practice.play_at("9:04", "A1")
    practice.play_at("9:07", "B1")
    practice.play_at("9:08", "D1")
    expect practice.timed_list() == "| C1"
    practice.ask("A")
    maybe_restart()
    practice.undo_at("9:08:30", "D1")
    expect practice.timed_list() == "C1 9:07 | D1 A2"
  })
}

test "a turn that has only been at the front below the line hasn't begun when a mark is undone" {
  play(() => {
    practice = Practice("A B C", 5)
    practice.play_at("9:00:30", "C1")
    practice.wait_until("9:01")
    practice.put_back("A1")
    expect practice.timed_list() == "| B1 A1"
    (clock, expected) = each(("9:02", "B1 9:02 | C1 A1"), ("9:02:01", "| B1 C1 A1"))
    practice.undo_at(clock, "C1")
    expect practice.timed_list() == expected
  })
}

test "a turn that was marked played below the line has no time to get back" {
  play(() => {
    practice = Practice("A B")
    practice.play_at("9:08", "A1")
    practice.play_at("9:09", "B1")
    practice.change(minutes: 15)
    practice.undo_at("9:09:30", "B1")
    expect practice.timed_list() == "B1 9:09:30 |"
  })
}

test "a turn that's undone behind another starts afresh once it gets to the front" {
  play(() => {
    practice = b_is_marked_by_mistake()
    practice.undo_at("9:06:10", "A1")
    practice.undo_at("9:06:20", "B1")
    practice.wait_until("9:06:30")
    practice.put_back("A1")
    expect practice.timed_list() == "B1 9:06:30 | C1 D1 A1"
  })
}
