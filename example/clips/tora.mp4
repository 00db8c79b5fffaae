A stand-in for tora.mp4
