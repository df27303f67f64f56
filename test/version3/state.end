
894439581 17210 44 2 5050
