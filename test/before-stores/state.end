
2484829131 5938 15 2 4334
