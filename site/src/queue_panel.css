.queue > .primary { width: 100% }
