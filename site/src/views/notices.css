.notice { flex: none; margin: 0; }
