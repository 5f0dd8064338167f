.agenda { white-space: pre-wrap; overflow-wrap: anywhere }
h1 { overflow-wrap: anywhere }
