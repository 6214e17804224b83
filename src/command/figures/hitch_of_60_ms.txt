Recording: 8 frames, drawn in 11.88 ms on average
Display: 60 Hz (a refresh every 16.67 ms), 1920x1080, 4 bytes a pixel

arrangement                   delay     worst    freeze    judder    repeated   limit
double buffer              22.92 ms  66.67 ms  66.67 ms  14.29 ms  3 (27.28%)  missed
queue                      33.57 ms  66.67 ms  50.00 ms  17.22 ms  2 (22.23%)  missed
mailbox                     8.33 ms  10.00 ms  66.67 ms   1.67 ms  3 (50.00%)  missed
double buffer, late start  21.00 ms  72.67 ms  83.33 ms  19.05 ms  4 (33.34%)  missed
queue, late start          28.19 ms  72.67 ms  83.33 ms  20.78 ms  4 (36.37%)  missed

arrangement                shown  discarded  pending  buffers    memory
double buffer                  8          0        0        2  15.8 MiB
queue                          7          0        1        3  23.7 MiB
mailbox                        3          5        0        3  23.7 MiB
double buffer, late start      8          0        0        2  15.8 MiB
queue, late start              7          0        1        3  23.7 MiB
