header, form { display: flex; justify-content: space-between; align-items: center; gap: 0.25rem; min-height: 2rem }
h3 { font-size: 1.05rem; line-height: 1.2 }
input { flex: 1; width: 0 }
button { flex: none }
