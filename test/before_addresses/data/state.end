
4207910618 4089 12 2 2616
