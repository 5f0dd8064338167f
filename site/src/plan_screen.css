.controls { display: flex; flex-wrap: wrap; align-items: start; gap: 1rem }
.attendees { display: grid; flex: 1 1 20rem; gap: .375rem }
