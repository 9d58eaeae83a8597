time,layer,temperature,moisture
2026-10-01,top,60,16
2026-10-01,middle,58,15
2026-10-01,floor,55,15
2026-10-11,top,57,16
2026-10-11,middle,50,15
2026-10-11,floor,46,14.5
2026-10-21,top,50,15.8
2026-10-21,floor,39,14
2026-10-31,top,48,15.6
2026-10-31,middle,40,14.8
2026-10-31,floor,28,14
