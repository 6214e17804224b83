Recording: 16 frames, drawn in 4.00 ms on average
Display: 60 Hz (a refresh every 16.67 ms), 1920x1080, 4 bytes a pixel

arrangement                   delay     worst    freeze   judder   repeated    limit
double buffer              16.67 ms  16.67 ms  16.67 ms  0.00 ms  0 (0.00%)      met
queue                      32.02 ms  33.33 ms  16.67 ms  1.19 ms  0 (0.00%)  too big
mailbox                     6.17 ms  10.00 ms  16.67 ms  3.44 ms  0 (0.00%)  too big
double buffer, late start  11.08 ms  20.67 ms  33.33 ms  0.98 ms  1 (5.89%)   missed
queue, late start          11.08 ms  20.67 ms  33.33 ms  0.98 ms  1 (5.89%)  too big

arrangement                shown  discarded  pending  buffers    memory
double buffer                 16          0        0        2  15.8 MiB
queue                         15          0        1        3  23.7 MiB
mailbox                        4         12        0        3  23.7 MiB
double buffer, late start     16          0        0        2  15.8 MiB
queue, late start             16          0        0        3  23.7 MiB
