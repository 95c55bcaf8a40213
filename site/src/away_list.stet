// The pairs that are away from a session.
import ../../src/board { Board }

pub view AwayList(shown: Board) {
  if not shown.away.is_empty() {
    <section>
      <h2>"Away"</h2>
      <ul class="list" aria-label="Away">
        for pair in shown.away.sorted_by(it => it.name[..]) {
          <li>
            <div class="two-lines">
              <strong>
                if shown.stage is :finished {
                  {pair.name}
                } else {
                  <a href="/pairs/{pair.id}">{pair.name}</a>
                }
                if pair.is_mine { " " <span class="badge you">"You"</span> }
              </strong>
              if shown.is_next {
                <small>"{pair.kept_count.with_noun("turn", "turns")} kept"</small>
              }
            </div>
          </li>
        }
      </ul>
    </section>
  }
}
