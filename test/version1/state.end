
3629350139 10586 29 3 4884
