.row { align-items: end }
.zone { display: grid; gap: .375rem }
