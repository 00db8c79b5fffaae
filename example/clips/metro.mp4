A stand-in for metro.mp4
