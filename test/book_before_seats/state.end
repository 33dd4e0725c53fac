
3589945585 26775 50 2 5240
