A stand-in for take.mp4
