
1096064058 15925 13 2 5069
