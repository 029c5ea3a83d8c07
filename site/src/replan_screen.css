/* A figure stays on one line, and takes a row of its own if it needs one. */
.stats { display: flex; flex-wrap: wrap }
.stats > div { flex: 1 1 9rem; min-width: min-content }
.stats dt + dd { white-space: nowrap }
