A stand-in for exits.png
