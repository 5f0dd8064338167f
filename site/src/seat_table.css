.seats :global(.person .name) { white-space: normal; overflow-wrap: anywhere }
