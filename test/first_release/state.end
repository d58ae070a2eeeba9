
902369956 11074 19 2 4821
