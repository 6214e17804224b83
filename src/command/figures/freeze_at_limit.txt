Recording: 8 frames, drawn in 6.88 ms on average
Display: 60 Hz (a refresh every 16.67 ms), 1920x1080, 4 bytes a pixel

arrangement                   delay     worst    freeze   judder    repeated  limit
double buffer              18.75 ms  33.33 ms  33.33 ms  4.76 ms  1 (11.12%)    met
queue                      29.76 ms  33.33 ms  16.67 ms  3.89 ms   0 (0.00%)    met
mailbox                     9.44 ms  16.67 ms  33.33 ms  6.67 ms  1 (25.00%)    met
double buffer, late start  14.75 ms  22.67 ms  33.33 ms  4.76 ms  1 (11.12%)    met
queue, late start          16.71 ms  22.67 ms  33.33 ms  4.62 ms  1 (11.12%)    met

arrangement                shown  discarded  pending  buffers    memory
double buffer                  8          0        0        2  15.8 MiB
queue                          7          0        1        3  23.7 MiB
mailbox                        3          5        0        3  23.7 MiB
double buffer, late start      8          0        0        2  15.8 MiB
queue, late start              8          0        0        3  23.7 MiB
