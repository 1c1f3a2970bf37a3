
3612067703 20097 36 2 10618
