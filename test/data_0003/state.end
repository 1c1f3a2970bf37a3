
208327538 18822 35 2 10260
