id,clip,seconds,plays,zones,from,until,required
N1,exits.png,10,2,all,2999-01-01,,yes
N2,lost-property.png,5,2,all,2999-01-01,,no
