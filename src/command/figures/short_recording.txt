Recording: 20 frames, drawn in 5.00 ms on average
Display: 60 Hz (a refresh every 16.67 ms), 1920x1080, 4 bytes a pixel

arrangement                   delay     worst    freeze    judder   repeated  limit
double buffer              16.67 ms  16.67 ms  16.67 ms   0.00 ms  0 (0.00%)    met
queue                      45.83 ms  75.00 ms  16.67 ms  11.67 ms  0 (0.00%)    met
mailbox                     6.67 ms   8.33 ms  16.67 ms   2.33 ms  0 (0.00%)    met
double buffer, late start   6.06 ms  16.67 ms  16.67 ms   0.59 ms  0 (0.00%)    met
queue, late start           6.06 ms  16.67 ms  16.67 ms   0.59 ms  0 (0.00%)    met

arrangement                shown  discarded  pending  buffers     memory
double buffer                 20          0        0        2   15.8 MiB
queue                          6          0       14       16  126.6 MiB
mailbox                        6         14        0        3   23.7 MiB
double buffer, late start     20          0        0        2   15.8 MiB
queue, late start             20          0        0       16  126.6 MiB
