Recording: 21 frames, drawn in 23.81 ms on average
Display: 60 Hz (a refresh every 16.67 ms), 1920x1080, 4 bytes a pixel

arrangement                   delay      worst     freeze    judder     repeated   limit
double buffer              34.92 ms  400.00 ms  400.00 ms  19.17 ms  23 (52.28%)  missed
queue                      49.76 ms  400.00 ms  383.33 ms  19.17 ms  22 (51.17%)  missed
mailbox                    62.86 ms  400.00 ms  400.00 ms  67.78 ms  23 (76.67%)  missed
double buffer, late start  25.56 ms  406.00 ms  416.67 ms  20.53 ms  24 (53.34%)  missed
queue, late start          25.56 ms  406.00 ms  416.67 ms  20.53 ms  24 (53.34%)  missed

arrangement                shown  discarded  pending  buffers    memory
double buffer                 21          0        0        2  15.8 MiB
queue                         21          0        0        3  23.7 MiB
mailbox                        7         14        0        3  23.7 MiB
double buffer, late start     21          0        0        2  15.8 MiB
queue, late start             21          0        0        3  23.7 MiB
