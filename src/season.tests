// Usual turns from one session to the next. Sessions have ten minutes, and turns are three.
import server/scenarios { kill, start, wait }
import ./club {
  cancel_session, details_at, free_dance, list_of, new_coach, new_pair, new_session, request,
  retire_pair, save_music, save_usual,
}
import ./main { play }
import ./practice { Practice, new_season }
import ./sessions
import ./schedule

with scenarios

test "four pairs go round with no request by hand, starting in the order they were added" {
  play(() => {
    season = new_season("D C B A", "free")
    expect [1, 2, 3].map(at => season[at].list()) == ["|", "|", "|"]
    expect season.map(it => it.run_to_the_line())
      == ["A1 B1 C1 | D1", "D1 A1 B1 | C1", "C1 D1 A1 | B1", "B1 C1 D1 | A1"]
  })
}

test "a carried turn stands for the usual one with its music" {
  play(() => {
    (first, second) = each(("rhythm", "free"), ("pattern:Waltz", "pattern:Tango"))
    season = new_season("A B", "{first} {second}")
    expect season[0].run_to_the_line() == "A1 B1 A2 | B2"
    expect season[1].list() == "B1 A1 B2 | A2" and season[1].music("B") == "{second} {first}"
    expect season[1].carried() == "B1"
  })
}

test "carried turns don't pile up over twenty sessions" {
  set_time_limit(2m)
  play(() => {
    season = new_season("A B", "rhythm free", sessions: 20)
    var skated = ""
    for practice in season { skated += practice.run_to_the_line().cut('|').0 }

    expect ["A", "B"].map(name => skated.words().list().count(it => it.starts_with(name)))
      == [30, 30]
    expect season[0].coach.send(Server.schedule.upcoming()).carried_count == 1
  })
}

test "a request by hand stands for a usual turn, and a withdrawn one returns only on saving" {
  play(() => {
    season = new_season("A", "rhythm free")
    season[1].ask_for("A", "free:Bolero")
    _ = season[0].run_to_the_line()
    expect season[1].music("A") == "free:Bolero rhythm"
    season[1].withdraw("A2")
    kill()
    start([])
    season[1].change(offset: 30h)
    season[2].cancel()
    expect season[1].music("A") == "free:Bolero"
    season[1].save_usual("A", "rhythm free")
    expect season[1].music("A") == "free:Bolero rhythm"
  })
}

test "a usual turn that's lengthened while it's being called is longer only in the next session" {
  play(() => {
    first = Practice("", pairs: "A")
    ann = first.add_skater("Ann", "A")
    first.save_usual("A", "free")
    first.wait_until("9:01")
    save_music(ann, first.pair("A"), [free_dance(240)])
    expect first.list() == "A1 |" and first.lengths() == "3:00"
    first.play("A1")
    first.finish()
    second = first.following("")
    expect second.list() == "A1 |" and second.lengths() == "4:00"
  })
}

test "a top-up stops once four are waiting" {
  play(() => {
    season = new_season("A", "rhythm free")
    season[1].ask_for("A", "pattern pattern pattern")
    _ = season[0].run_to_the_line()
    expect season[1].music("A") == "pattern pattern pattern rhythm"
  })
}

// A and B have had a turn in the first session, which isn't finished when the second starts.
fn overrun() -> List<Practice> {
  season = new_season("A B", "free")
  season[0].start_now()
  season[0].play("A1 B1")
  season[1].change(offset: 1h)
  wait(1h)
  season
}

test "turns that are added as a session becomes the next aren't late, unless its time is over" {
  play(() => {
    season = overrun()
    season[1].ask_for("C", "free")
    (delay, expected) = each((0m, "A1 B1 C1 |"), (10m, "| C1"))
    wait(delay)
    season[0].finish()
    expect season[1].list() == expected
  })
}

test "such a turn goes ahead of one that its own pair asked for late" {
  play(() => {
    season = overrun()
    season[1].ask_for("A", "pattern")
    season[0].finish()
    expect season[1].list() == "A1 B1 A2 |" and season[1].music("A") == "free pattern"
  })
}

test "a session that stops being the next gives back its added turns" {
  play(() => {
    coach = new_coach()
    (a, b) = (new_pair(coach, "A"), new_pair(coach, "B"))
    save_usual(coach, a, "free")
    thursday = new_session(coach, 72h)
    request(coach, thursday, b)
    expect list_of(coach, thursday) == "A1 B1 |"
    tuesday = new_session(coach, 24h)
    expect list_of(coach, tuesday) == "A1 |" and list_of(coach, thursday) == "B1 |"
    cancel_session(coach, tuesday)
    expect list_of(coach, thursday) == "B1 A1 |"
  })
}

test "moving a session gives back all that was added, but not what was carried or asked for" {
  play(() => {
    season = new_season("A B", "free")
    season[0].run("A1")
    season[1].save_usual("C", "rhythm")
    season[1].ask_for("D", "free")
    expect season[1].list() == "B1 C1 D1 | A1"
    if each(true, false) { season[1].change(offset: 80h) } else { season[2].change(offset: 30h) }
    expect season[1].list() == "D1 |" and season[2].list() == "B1 C1 A1 |"
    expect season[2].carried() == "B1"
    expect season[0].done() == "A1 B1"
  })
}

test "only the earliest of a series is topped up, whichever is posted first" {
  play(() => {
    coach = new_coach()
    save_usual(coach, new_pair(coach, "A"), "free")
    _ = coach.send(Server.sessions.post(details_at(48h), [details_at(24h).time.starts]))
    expect coach.send(Server.schedule.upcoming()).sessions.map(it => it.above.size) == [1, 0]
  })
}

test "a retired pair has no usual turns" {
  play(() => {
    season = new_season("A B", "free")
    retire_pair(season[0].coach, season[0].pair("A"))
    expect [0, 1].map(at => season[at].run_to_the_line()) == ["B1 |", "B1 |"]
  })
}
