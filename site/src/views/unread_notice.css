.alert { display: flex; flex-wrap: wrap; align-items: center; gap: 8px }
p { flex: 1 1 16rem; margin: 0 }
