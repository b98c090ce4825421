.unread { display: flex; flex-flow: row wrap; align-items: center; justify-content: space-between; gap: 0.5rem 1rem }
p { flex: auto; margin: 0 }
