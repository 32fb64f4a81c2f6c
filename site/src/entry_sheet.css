p, .stack > :global(.alert) { overflow-wrap: anywhere; }
