.offset { align-items: end }
footer p { flex: 1 1 16rem }
form { max-width: none }
footer { align-items: center }
