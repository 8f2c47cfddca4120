.settings { display: grid; gap: 0.5rem; margin-top: 0.5rem }
.settings > button { justify-self: start }
.setting { display: grid; gap: 0.5rem; grid-template-columns: minmax(0, 2fr) minmax(0, 1fr) minmax(0, 1fr) 2.25rem; align-items: start }
.setting input { width: 100% }
.headings { margin-top: 0.5rem; font-weight: 500; align-items: end }
