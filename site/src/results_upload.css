.report { overflow-wrap: anywhere; max-width: none }
.report p, .report ul { margin: 0.15rem 0 0; max-width: none }
.report ul { padding-inline-start: 1.1rem }
:global(.drop-zone > .uploads:empty) { display: none }
