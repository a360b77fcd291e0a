# B1 is tightened well and then hit again. B2 reaches its target with a crossed thread.
car WVW-0417
run B1
0 0
10 1.0
20 1.0
30 1.0
40 1.0
50 1.0
60 1.0
70 1.1
80 1.1
90 1.1
100 1.1
110 1.1
120 1.1
130 1.1
140 1.1
150 1.1
160 1.1
170 1.1
180 1.2
190 1.2
200 1.2
210 1.2
220 1.2
230 1.2
240 1.2
250 1.2
260 1.2
270 1.2
280 1.2
290 1.2
300 1.3
310 1.3
320 1.3
330 1.3
340 1.3
350 1.3
360 1.3
370 1.3
380 1.3
390 1.3
400 1.3
410 1.4
420 1.4
430 1.4
440 1.4
450 1.4
460 1.4
470 1.4
480 1.4
490 1.4
500 1.4
510 1.4
520 1.5
530 1.5
540 1.5
550 1.5
560 1.5
570 1.5
580 4.8
590 8.0
600 14.7
610 21.3
620 28.0
630 34.7
640 41.3
650 48.0
end
run B1
0 0
2 16.0
4 32.0
6 48.0
end
run B2
0 0
10 0.2
20 0.4
30 0.6
40 0.8
50 0.9
60 1.1
70 1.3
80 1.5
90 2.4
100 3.4
110 4.3
120 5.2
130 6.2
140 7.1
150 8.1
160 9.0
170 10.5
180 12.0
190 13.5
200 15.0
210 16.5
220 18.0
230 19.5
240 21.0
250 22.5
260 24.0
270 26.9
280 29.8
290 32.6
300 35.5
310 38.4
320 41.2
330 44.1
340 47.0
end
