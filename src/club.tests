// What the scenes share: a small club, and short ways to do things in it.
import server/scenarios { TestClient }
import ./pairs { PairDetails }
import ./people { invited }
import ./state { PairName }

pub data Skater { client: TestClient, id: Text, pair_id: Text }

pub fn new_coach(name: Str = "Cora") -> TestClient { invited(name, :coach).0 }

// Gives someone an account, and puts them in a new pair.
pub fn new_skater(coach: TestClient, name: Str, pair: PairName) -> Skater {
  (client, id) = invited(name)
  pair_id = coach.send(Server.pairs.add(PairDetails { name: pair, skater_ids: [id] }))
  Skater { client, id, pair_id }
}

// Adds a pair that has no accounts, and returns its id.
pub fn new_pair(coach: TestClient, name: PairName) -> Text {
  coach.send(Server.pairs.add(PairDetails { name, skater_ids: [] }))
}
