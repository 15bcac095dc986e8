.use { min-width: 3.75rem }
