.meter { display: flex; height: 0.6rem; overflow: hidden; border-radius: 1rem; background: var(--border) }
.meter > div { transition: width 0.2s }
.within { background: var(--primary) }
.over { background: var(--destructive) }
