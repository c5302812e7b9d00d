h2, li { overflow-wrap: anywhere }
ul { max-height: 11rem; margin: 0; overflow-y: auto }
.later { display: flex; flex-wrap: wrap; gap: 0.25rem; padding: 0 }
.later li { margin: 0 }
