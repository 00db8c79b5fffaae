id,shop,clip,seconds,plays,zones,from,until
B1,麺屋たけ,take.mp4,15,3,east,2999-01-01,2999-01-31
B2,Tora Ramen,tora.mp4,15,2,all,2999-01-01,2999-03-31
B3,喫茶みどり,midori.mp4,15,2,east;west,2999-01-05,2999-02-28
B4,Metro Coffee,metro.mp4,20,2,east,2999-01-05,2999-01-20
B5,Yaesu Books,books.mp4,30,1,west,2999-01-10,2999-01-31
