.cuts :global(td), .cuts :global(th) { height: 1.9rem; padding-block: 0 }
.cuts :global(table) { width: 100%; min-width: 0 !important }
