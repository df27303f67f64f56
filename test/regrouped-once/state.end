
4194561325 10549 23 2 5051
