.offset { align-items: end }
footer p { flex: 1 1 16rem }
