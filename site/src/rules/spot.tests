expect Spot { x: -300, y: 400 }.length() == 500
expect Spot { x: -300, y: 400 }.limited_to(100) == Spot { x: -60, y: 80 }
expect Spot { x: 30, y: 40 }.limited_to(100) == Spot { x: 30, y: 40 }
expect Spot {}.limited_to(0) == Spot {}
expect Spot { x: -5, y: 900 }.kept_in_gym() == Spot { x: 0, y: 600 }
