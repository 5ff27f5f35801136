.as-counted { position: absolute; inset-inline: 1px; margin-bottom: -1px; border-top: 2px dashed var(--foreground) }
.as-counted.impossible { margin-bottom: -2px; border-top: 4px solid var(--alarm) }
b { border-radius: 4px; background: var(--card) }
b.exact { background: var(--amber); color: var(--on-amber) }
