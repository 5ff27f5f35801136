.capacity { display: flex; align-items: center; gap: 0.5rem; margin-inline-start: auto; font-weight: 400 }
.shares { margin: 0; font-weight: 400 }
.capacity input { width: 4rem; text-align: right }

.peak .bar, .legend .key-peak::before { background: var(--amber) }

table { display: table; width: 100%; margin-top: 0.5rem; overflow: visible; border-collapse: collapse; table-layout: fixed; font-size: 0.75rem }
table td, table th { height: auto; padding: 1px; border: 0; line-height: 1.4rem; text-align: center }
th div { width: calc(100% + 1.4rem); padding-left: 0.3rem; overflow: hidden; text-align: left; text-overflow: ellipsis; white-space: nowrap }
.tram-counts td { font-weight: 700 }
.not-run { border-radius: 4px; background: var(--unserved); color: var(--muted-foreground) }
.heat.over { background: var(--alarm); color: var(--on-alarm); font-weight: 700 }
