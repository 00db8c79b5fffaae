shop,category
麺屋たけ,ramen
Tora Ramen,ramen
喫茶みどり,coffee
Metro Coffee,coffee
Yaesu Books,
