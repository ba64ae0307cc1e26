# bittracker
A package that shadows every bit of a simulated machine, and complains only when a value that was
never set affects a branch, an address or output.
