
4253964343 18068 36 2 4882
