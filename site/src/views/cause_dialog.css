h3 { font-size: 0.9rem }
.options { display: flex; flex-wrap: wrap; gap: 0.4rem; margin-top: 0.4rem }
.option { height: auto; white-space: normal; text-align: start; overflow-wrap: anywhere }
