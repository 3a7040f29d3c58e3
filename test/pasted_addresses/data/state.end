
441311194 4737 6 3 4039
6
