
2174372135 2488 13 2 1760
