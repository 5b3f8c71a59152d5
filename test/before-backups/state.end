
1960053493 8045 19 2 5100
