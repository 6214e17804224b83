Recording: 16 frames, drawn in 3.94 ms on average
Display: 60 Hz (a refresh every 16.67 ms), 1920x1080, 4 bytes a pixel

arrangement                   delay     worst    freeze   judder   repeated   limit
double buffer              16.67 ms  16.67 ms  16.67 ms  0.00 ms  0 (0.00%)     met
queue                      32.02 ms  33.33 ms  16.67 ms  1.19 ms  0 (0.00%)     met
mailbox                     7.67 ms   9.67 ms  16.67 ms  1.78 ms  0 (0.00%)  missed
double buffer, late start  10.46 ms  21.67 ms  33.33 ms  2.80 ms  1 (5.89%)  missed
queue, late start          10.46 ms  21.67 ms  33.33 ms  2.80 ms  1 (5.89%)  missed

arrangement                shown  discarded  pending  buffers    memory
double buffer                 16          0        0        2  15.8 MiB
queue                         15          0        1        3  23.7 MiB
mailbox                        4         12        0        3  23.7 MiB
double buffer, late start     16          0        0        2  15.8 MiB
queue, late start             16          0        0        3  23.7 MiB
