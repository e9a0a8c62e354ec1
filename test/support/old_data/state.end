
3900197379 126939 101 2 6916
