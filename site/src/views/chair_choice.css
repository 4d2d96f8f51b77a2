select { width: 100% }
