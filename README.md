# Freight or Fuel

A bush flying game for the terminal. SPEC.md says what it's to be.
