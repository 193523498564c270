h2 { overflow-wrap: anywhere }
.member { display: flex; flex-wrap: wrap; align-items: baseline; gap: 0 0.5rem; font-weight: 400 }
.member button { font-size: 0.85rem }
