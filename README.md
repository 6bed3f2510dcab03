# Parcels for the Tower

A terminal game of searching a Cairo tower's directory for people described only by their relatives, trades and neighbors.
