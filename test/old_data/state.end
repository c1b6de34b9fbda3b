
815716510 42874 74 2 4587
