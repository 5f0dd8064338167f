.row { align-items: end }
.zone { display: grid; flex: 0 1 20rem; gap: .375rem }
