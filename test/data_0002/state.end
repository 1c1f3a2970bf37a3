
3601933171 16858 33 2 9600
