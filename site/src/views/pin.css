.pin { flex: none; border-radius: 999px; }
.pin[aria-pressed="true"] { background: #c2410c; color: #fff; }
