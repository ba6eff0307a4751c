p { overflow-wrap: anywhere }
textarea { width: 100%; field-sizing: fixed; color: var(--mist); font-size: 0.85rem; word-break: break-all; resize: none }
footer { display: flex; gap: 0.8rem; align-items: center; justify-content: space-between }
button { flex: none; min-height: 2.75rem }
