.own-answer { flex: 1 1 11rem; width: 11rem; margin: 0.35rem 0.75rem }
