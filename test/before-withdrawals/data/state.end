
2726664276 5603 9 2 3219
