import calls { Edit, Seen }
import server/access_test { Customer }
import server/scenarios { TestClient, anonymous }
import server/two_worlds
import ../share/music { Dance, Music }
import ./account { joined, signed_in }
import ./away
import ./club {
  card_of, finish_session, free_dance, mark_as, new_pair, new_session, new_skater, not_ready,
  request, save_usual, undo_mark,
}
import ./main { play }
import ./pairs { PairDetails }
import ./people { invited }
import ./requests
import ./sessions

// This fails if a user can see or change what's another's, or use what's only for coaches. It finds
// each export by itself. What the whole club is meant to share is listed here.
test "each route keeps users apart" with scenarios {
  set_time_limit(5m)
  access_test.run(play_with_a_session, set_up_users, [
    :shared("/_calls/account/join"),
    :shared("/_calls/reset/*"),
    :shared("/_calls/pairs/list"),
    :shared("/_calls/board/*"),
    :shared("/_calls/schedule/*"),
    :shared("/_calls/requests/recent_music"),
    :shared("/_calls/usual/of_pair"),
    :shared("/_calls/away/of_pair"),
    :shared_input("POST /_calls/away/mark", "session_ids"),
    :shared_input("POST /_calls/away/take_back", "session_ids"),
    :shared_input("POST /_calls/requests/add", "session_id"),
  ])
}

// The test takes a session to belong to the user whose set-up posted it. A top-up goes to the next
// session without naming it, so that one has to be nobody's.
fn play_with_a_session(scene: fn()) {
  play(() => {
    _ = new_session(signed_in("admin"), 12h)
    scene()
  })
}

// The first test lets a `:shared` route send anything. This one plays a scene twice, changing only
// a secret, and fails if any route then sends an outsider something different.
test "only a coach can tell what a member's email address is" with scenarios {
  set_time_limit(20m)
  two_worlds.run(play, worlds => {
    (admin, (bo, _)) = (signed_in("admin"), invited("bo"))
    skater = skater_with_turns(admin, "cy")
    _ = worlds.secretly_either(
      owner: admin,
      outsiders: [bo, skater, anonymous()],
      () => admin.post_call(Server.people.invite("Ann", "ann@example.com", :skater)),
      () => admin.post_call(Server.people.invite("Ann", "amy@example.com", :skater)),
    )

    // Ann is now on the lists that Cy may read.
    ann = admin.send(Server.people.list()).first_where(person => person.name == "Ann")
      else panic("she was invited")
    pair_id = admin.send(Server.pairs.add(PairDetails { name: "A", skater_ids: [ann.id] }))
    run_a_session(admin, pair_id, "A1")
    put_a_pair_back(admin, pair_id)
  })
}

test "someone who isn't in a pair can't tell that there's a pair, a session or a turn"
    with scenarios {
  set_time_limit(5m)

  // Its cookie is random, and differs here only because the secret's ids used up random numbers.
  signing_in = "POST /_calls/account/sign_in"
  two_worlds.run(
    play,
    worlds => {
      (admin, stranger) = (signed_in("admin"), joined("mal"))
      _ = worlds.secretly(owner: admin, outsiders: [stranger, anonymous()], () => {
        pair_id = new_pair(admin, "A")
        run_a_session(admin, pair_id, "A1")
        put_a_pair_back(admin, pair_id)
        save_usual(admin, pair_id, "rhythm")
        admin.send(Server.away.mark(pair_id, [new_session(admin, 48h)]))
        admin.post_call(Server.requests.add(new_session(admin, 24h), pair_id, free_dance(180)))
      })
    },
    except: [signing_in],
  )
}

// List what a lower role may use after `except`, so that a route that's added later is refused too.
const only_for_admins = """
  /_calls/people/* except /_calls/people/list /_calls/people/invite /_calls/people/withdraw
  /_calls/people/set_disabled
  """

// This is called for each of two users, on one server. If the test can't make an export work, it
// prints a line to add here, and a release waits for that.
fn set_up_users(name: Str) -> Customer {
  (signed_out, admin) = (joined("old-{name}"), signed_in("admin"))
  expect signed_out.post("/_calls/sign_out", "").status() == 204
  ((clerk, _), (leaver, leaver_id)) =
    (invited("clerk-{name}", :coach), invited("left-{name}", :coach))
  Customer {
    people: [skater_with_turns(admin, name)],
    staff: [copy admin, copy clerk],  // They may see every user's data.
    staff_only: [
      "/_calls/people/*",
      "/_calls/pairs/* except /_calls/pairs/list",
      "/_calls/sessions/*",
      "/_calls/marks/*",
      "/_calls/closing/*",
    ],
    refused: [(signed_out, "/_calls/account/me"), (clerk, only_for_admins)],
    leavers: [(leaver, admin.new_call(Server.people.set_disabled(leaver_id, true)))],
  }
}

fn skater_with_turns(coach: TestClient, name: Str) -> TestClient {
  skater = new_skater(coach, name, PairName.of(name) else panic("that's a name"))
  for text in ["rhythm", "free", "pattern", "exhibition", ""] {
    save_usual(skater.client, skater.pair_id, text)
  }

  run_a_session(coach, skater.pair_id, "{name}1")
  session_id = new_session(coach, if name == access_test.names[0] { 24h } else { 48h })
  skater.client.send(Server.away.mark(skater.pair_id, [session_id]))
  skater.client.send(Server.away.take_back(skater.pair_id, [session_id]))
  for _ in 0..2 { request(skater.client, session_id, skater.pair_id) }
  (first, second) =
    (card_of(skater.client, session_id, "{name}1"), card_of(skater.client, session_id, "{name}2"))
  var music = first.music
  for dance in Dance.all {
    music = skater.client.send(Server.requests.change(first.id, Edit.of(music, Music {
      ..free_dance(240),
      dance,
    })))
  }

  skater.client.send(Server.requests.withdraw(Seen.of(second)))
  skater.client
}

fn run_a_session(coach: TestClient, pair_id: Str, turn_label: Str) {
  id = new_session(coach, 1h)
  coach.send(Server.sessions.start_now(id))
  request(coach, id, pair_id)
  mark_as(coach, id, turn_label, :passed)
  undo_mark(coach, id, turn_label)
  mark_as(coach, id, turn_label, :played)
  finish_session(coach, id)
}

fn put_a_pair_back(coach: TestClient, pair_id: Str) {
  id = new_session(coach, -1m)
  for asking in [Text(pair_id), new_pair(coach, "B")] { request(coach, id, asking) }
  not_ready(coach, id, "A1")
}
