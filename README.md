# The Living Pantry

A pushing puzzle for the terminal, set in a honeypot ant nest.
