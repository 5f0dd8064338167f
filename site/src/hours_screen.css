footer p { flex: 1 1 16rem; max-width: none }
form { max-width: none }
footer { align-items: center }
