
31270255 7659 20 2 4575
