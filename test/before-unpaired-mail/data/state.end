
3246439598 6065 7 3 4045
