.my-seat { display: flex; flex-wrap: wrap; align-items: center; justify-content: space-between; gap: 1rem }
.my-seat strong { display: block; font-size: 1.75rem; letter-spacing: -.02em }
.agenda { white-space: pre-wrap; overflow-wrap: anywhere }
h1 { overflow-wrap: anywhere }
