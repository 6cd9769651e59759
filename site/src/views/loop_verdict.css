.row { --gap: 0.5rem }
