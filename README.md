# Back From the Dead Again

A bluffing duel between soap opera writers, for the terminal.
