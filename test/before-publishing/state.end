
30229758 13327 26 2 4512
