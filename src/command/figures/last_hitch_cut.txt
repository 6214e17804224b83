Recording: 21 frames, drawn in 4.95 ms on average
Display: 60 Hz (a refresh every 16.67 ms), 1920x1080, 4 bytes a pixel

arrangement                   delay     worst    freeze   judder   repeated  limit
double buffer              16.67 ms  16.67 ms  16.67 ms  0.00 ms  0 (0.00%)    met
queue                      32.25 ms  33.33 ms  16.67 ms  0.88 ms  0 (0.00%)    met
mailbox                     8.10 ms  16.67 ms  16.67 ms  3.89 ms  0 (0.00%)    met
double buffer, late start   6.51 ms  16.67 ms  16.67 ms  0.53 ms  0 (0.00%)    met
queue, late start           6.51 ms  16.67 ms  16.67 ms  0.53 ms  0 (0.00%)    met

arrangement                shown  discarded  pending  buffers    memory
double buffer                 21          0        0        2  15.8 MiB
queue                         20          0        1        3  23.7 MiB
mailbox                        7         14        0        3  23.7 MiB
double buffer, late start     21          0        0        2  15.8 MiB
queue, late start             21          0        0        3  23.7 MiB
