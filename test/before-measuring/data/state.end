
356449399 4588 7 2 2934
