screen,zone,seconds
east-gate,east,180
west-stairs,west,90
