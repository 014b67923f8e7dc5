# digital
Draws segments and circles as exact chains of grid cells, and finds the straight runs in a chain.
