
3948671520 1661 8 2 1376
