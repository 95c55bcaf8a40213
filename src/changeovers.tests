// Worked examples of how changeovers count toward the times and the line. Those about when the
// front turn began are in on_ice.tests.
import test_tabs { css }
import server/scenarios { becomes_true }
import ./main { play }
import ./practice { Practice }

with scenarios

test "a session that runs ahead of its changeovers gets the time back" with test_tabs {
  play(() => {
    practice = Practice("A B C D E F G H I", 30)
    practice.change(changeover: 60)
    expect practice.list() == "A1 B1 C1 D1 E1 F1 G1 | H1 I1"
    clocks = ["9:03", "9:06:15", "9:09:30", "9:12:45", "9:16", "9:19:15"]
    for i, wanted in "A1 B1 C1 D1 E1 F1".words().list() { practice.play_at(clocks[i], wanted) }

    expect practice.timed_list() == "G1 9:20:15 H1 9:24:15 | I1"
    rinkside = practice.coach.open_tab("/rinkside")
    practice.play_at("9:22:30", "G1")
    expect practice.timed_list() == "H1 9:23:30 | I1"
    expect becomes_true(3s, () => rinkside.texts(css("h1")) == ["H"])
    practice.play_at("9:25:45", "H1")
    expect practice.timed_list() == "I1 9:26:45 |"
  })
}

test "raising the changeover doesn't charge it to the turns that have been played" {
  play(() => {
    practice = Practice("A B C D E F G H I", 30)
    clocks = ["9:03", "9:06", "9:09", "9:12", "9:15", "9:18"]
    for i, wanted in "A1 B1 C1 D1 E1 F1".words().list() { practice.play_at(clocks[i], wanted) }

    practice.change(changeover: 60)
    expect practice.timed_list() == "G1 9:19 H1 9:23 I1 9:27 |"
    practice.play_at("9:22", "G1")
    expect practice.timed_list() == "H1 9:23 I1 9:27 |"
  })
}

test "music that's stopped early counts at its whole length, and one changeover follows it all" {
  play(() => {
    practice = Practice("A B C")
    practice.change(changeover: 20)
    practice.play_at("9:00:30", "A1")
    expect practice.timed_list() == "B1 9:03:20 C1 9:06:40 |"
    practice.play_at("9:01", "B1")
    expect practice.timed_list() == "C1 9:06:20 |"
  })
}
