
3979956049 23079 34 2 4653
