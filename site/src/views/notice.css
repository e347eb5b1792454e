.alert { display: flex; flex-basis: 100%; align-items: center; gap: 0.6rem; padding: 0.35rem 0.75rem }
p { flex: 1; margin: 0 }
