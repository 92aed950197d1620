// The shards that are built in. Each line is a color and a polygon, and later ones lie on top.
// 1,0,0 is corner P, 0,1,0 is Q, 0,0,1 is R, and 1,1,1 is the center of the inscribed circle.

#16275c: 1,0,0 0,1,0 0,0,1                 // the night-blue ground
#0f8b8d: 1,4,0 2,1,2 0.7,0,1 1,0,3 1,2,2   // a teal ribbon
#d7263d: 1,0,0 1,1.2,0 3,1,1.4 2,0,1       // a ruby petal at P
#f7b32b: 1,0,0 3.2,1,0 8,0,1               // its amber heart
#faf3e0: 0,1,0 1,7,0 0.6,5,1 0,1,1.4       // an ivory star at Q
#f2762e: 0,0,1 0,1,3.5 1,0,5               // an orange spark at R
