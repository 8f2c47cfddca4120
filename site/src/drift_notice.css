.drift p, .drift ul { margin: 0.15rem 0 0; max-width: none }
.drift ul { padding-inline-start: 1.1rem; overflow-wrap: anywhere; max-height: 7.5rem; overflow-y: auto }
