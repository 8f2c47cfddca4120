.report { overflow-wrap: anywhere; max-width: none }
.report > div { flex: 1; align-self: center }
.report p, .report ul { margin: 0.15rem 0 0; max-width: none }
.report ul { padding-inline-start: 1.1rem }
.reports { --gap: 0.5rem }
.reports:empty, :global(.drop-zone > .uploads:empty) { display: none }
