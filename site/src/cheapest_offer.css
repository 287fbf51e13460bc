.cheapest { --gap: .625rem }
h2, p { margin: 0; overflow-wrap: anywhere }
label { display: flex; align-items: center; gap: .5rem; width: auto }
input { width: 5rem }
.offer { flex: 1 1 14rem }
