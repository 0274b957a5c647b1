# Power Cut Explorer

Turns a log of file writes and flushes into the folder states that a power cut could leave, and
tests a recovery command against each.
