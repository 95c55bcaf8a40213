.usual { --gap: 0.5rem; flex: 1; min-width: 0 }
