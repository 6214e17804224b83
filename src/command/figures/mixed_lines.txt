Recording: 5 frames, drawn in 5.15 ms on average
Display: 59.94 Hz (a refresh every 16.68 ms), 1920x1080, 4 bytes a pixel

arrangement                   delay     worst    freeze    judder    repeated   limit
double buffer              16.68 ms  16.68 ms  16.68 ms   0.00 ms   0 (0.00%)     met
queue                      28.13 ms  33.37 ms  16.68 ms   5.56 ms   0 (0.00%)     met
mailbox                     6.28 ms  12.12 ms  16.68 ms  11.68 ms   0 (0.00%)     met
double buffer, late start  15.52 ms  21.93 ms  33.37 ms   3.55 ms  1 (16.67%)  missed
queue, late start          15.52 ms  21.93 ms  33.37 ms   3.55 ms  1 (16.67%)  missed

arrangement                shown  discarded  pending  buffers    memory
double buffer                  5          0        0        2  15.8 MiB
queue                          4          0        1        3  23.7 MiB
mailbox                        2          3        0        3  23.7 MiB
double buffer, late start      5          0        0        2  15.8 MiB
queue, late start              5          0        0        3  23.7 MiB
