body { color: navy }
