form > div { flex: 0 1 20rem }
form :global(input) { width: 100% }
