
4073185759 4915 17 2 3051
