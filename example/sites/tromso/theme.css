body { color: green }
