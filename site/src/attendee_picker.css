.attendees { display: grid; flex: 1 1 20rem; gap: .375rem }
