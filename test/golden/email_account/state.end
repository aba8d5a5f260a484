
2341050527 5323 8 2 4133
