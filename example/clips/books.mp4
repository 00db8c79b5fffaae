A stand-in for books.mp4
