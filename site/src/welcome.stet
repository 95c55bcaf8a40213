// What someone sees before they're let in.

pub view Welcome(children: view()) {
  <main>
    <div class="ice">
      // These are the tracings that a pair leaves on the ice.
      <svg viewBox="0 0 400 150" aria-hidden="true">
        <path d="M4 120 C70 140 170 110 170 50 C170 0 105 5 110 55 C118 130 300 140 305 65 C308 20 250 22 256 68 C262 115 350 110 396 60"/>
        <path
          class="partner"
          d="M4 134 C80 152 190 122 190 60 C190 12 126 16 131 66 C139 140 320 152 325 78 C328 34 270 35 276 80 C282 124 355 120 396 82"
        />
      </svg>
      <h1>"Whose Music Plays Next"</h1>
      <p>
        "Every pair skates once before anyone skates twice. If time runs out before your first turn, you go to the front next session."
      </p>
    </div>
    <div class="entry">children()</div>
  </main>
}
