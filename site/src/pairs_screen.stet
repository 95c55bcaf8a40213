// The club's pairs.
import ../../src/pairs
import ./layout { Shell }

view PairsScreen() at "/" in Shell {
  live listed = await Server.pairs.list()

  <h1>"Pairs"</h1>
  <ul class="list">
    for pair in @listed { <li>{pair.details.name}</li> }
  </ul>
}
