.usual { --gap: 0.5rem; flex: 1; min-width: 0; padding: 0 0.25rem 0.6rem 0 }
