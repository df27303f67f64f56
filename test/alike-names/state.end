
689689712 7372 18 2 4574
