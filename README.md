# Animation Paint Dictionary
A TCP server that gives animation painters the exact colors for a character, costume and scene.
