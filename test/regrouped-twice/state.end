
3702577994 11189 24 2 5051
