Recording: 8 frames, drawn in 9.13 ms on average
Display: 100 Hz (a refresh every 10.00 ms), 1920x1080, 4 bytes a pixel

arrangement                   delay     worst    freeze    judder    repeated   limit
double buffer              15.00 ms  50.00 ms  50.00 ms  11.43 ms  4 (33.34%)  missed
queue                      21.57 ms  50.00 ms  40.00 ms  13.33 ms  3 (30.00%)  missed
mailbox                    16.40 ms  48.00 ms  40.00 ms  22.75 ms  3 (37.50%)  missed
double buffer, late start  13.13 ms  45.00 ms  50.00 ms  11.43 ms  4 (33.34%)  missed
queue, late start          15.86 ms  45.00 ms  50.00 ms  15.00 ms  4 (36.37%)  missed

arrangement                shown  discarded  pending  buffers    memory
double buffer                  8          0        0        2  15.8 MiB
queue                          7          0        1        3  23.7 MiB
mailbox                        5          3        0        3  23.7 MiB
double buffer, late start      8          0        0        2  15.8 MiB
queue, late start              7          0        1        3  23.7 MiB
