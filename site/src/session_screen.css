.note { white-space: pre-line; overflow-wrap: anywhere }

.columns { display: flex; flex-wrap: wrap }
.columns > :global(section) { flex: 2 1 23rem }
.columns > :global(.wide) { flex: 3 1 36rem }
