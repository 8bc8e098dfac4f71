input, select { width: 100% }
