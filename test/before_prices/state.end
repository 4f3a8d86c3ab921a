
2780180240 20798 9 2 6099
