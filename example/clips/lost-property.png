A stand-in for lost-property.png
