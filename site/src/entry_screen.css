/* The longest name wraps, so that it can be read on a phone. */
main :global(td:last-child) { width: 100%; white-space: normal; overflow-wrap: anywhere }
