A stand-in for midori.mp4
