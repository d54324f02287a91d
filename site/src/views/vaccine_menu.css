.title { max-width: 14rem; overflow: hidden; text-overflow: ellipsis; white-space: nowrap }
.name { flex: 1; max-width: 14rem; overflow-wrap: anywhere; white-space: normal }
.delay { margin-left: auto; padding-left: 1rem; color: var(--muted-foreground); font-variant-numeric: tabular-nums; white-space: nowrap }
