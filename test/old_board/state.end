
3291698764 6060 14 2 3849
