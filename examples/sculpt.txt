# Made-up drawing times in ms, for a few seconds of sculpting. Most frames are quick,
# and now and then the brush remeshes the surface.
4.68
4.57
4.96
4.71
4.65
5.10
5.76
5.66
5.66
5.05
5.47
5.20
5.11
5.07
5.24
6.14
6.06
6.07
6.10
5.41
5.58
6.00
6.16
6.34
6.41
5.49
6.14
6.25
6.08
5.72
6.10
5.67
6.71
6.65
6.30
6.02
6.78
6.39
6.79
6.76
6.37
6.28
6.52
6.33
6.02
6.21
6.83
5.91
5.93
6.63
6.22
6.53
6.46
6.31
7.10
6.13
6.39
6.14
6.65
6.22
6.31
6.77
6.25
6.53
6.94
5.96
5.90
6.09
6.72
6.52
22.70  # remesh
5.96
6.28
5.76
6.52
6.74
6.78
6.49
6.74
5.58
5.88
6.66
6.40
5.94
6.55
6.13
6.33
5.67
5.51
5.78
5.37
5.63
6.29
5.50
5.07
5.08
5.19
5.88
5.34
5.21
4.94
5.96
5.25
4.95
4.73
4.68
4.77
5.34
4.66
4.49
4.99
4.65
5.51
4.42
4.86
5.11
4.63
5.29
4.63
4.31
4.47
3.98
4.40
4.15
4.88
4.77
4.33
3.74
3.97
3.91
3.84
3.83
4.56
3.65
3.51
4.53
4.06
4.54
3.81
4.37
4.05
4.19
4.10
3.78
3.27
3.39
4.16
4.17
4.18
3.46
3.82
3.98
3.77
3.96
3.61
22.18  # remesh
3.27
4.05
4.08
3.01
4.08
4.06
3.71
2.96
3.98
3.05
4.06
3.70
2.98
3.11
3.68
22.34  # remesh
4.04
3.20
2.95
4.07
2.99
4.04
3.14
3.99
3.98
4.11
3.74
4.15
3.36
3.95
3.56
4.26
4.14
3.81
3.90
3.33
3.37
4.07
3.97
4.46
4.18
3.65
3.96
4.48
4.22
3.64
4.67
4.70
3.84
4.43
4.28
4.80
4.27
4.22
4.56
5.18
4.18
4.24
4.89
5.25
4.85
4.80
5.35
5.29
4.48
5.50
4.72
4.89
5.58
5.12
5.62
4.90
5.79
5.00
5.01
5.46
5.31
5.60
6.07
5.88
5.07
5.48
5.80
5.76
6.07
5.83
5.38
5.61
6.37
5.81
6.34
6.63
6.23
6.32
6.27
5.94
6.69
6.18
6.73
6.03
6.73
6.65
6.46
6.28
24.79  # remesh
6.22
6.59
5.97
5.93
6.01
6.82
6.08
6.95
6.33
6.58
6.31
6.64
6.01
6.38
7.02
6.11
6.68
6.29
6.25
5.91
5.90
7.01
6.86
6.81
6.81
6.97
6.00
6.50
6.37
6.45
6.87
6.64
6.87
5.82
6.44
6.45
6.50
6.33
6.56
5.89
6.61
5.96
6.16
6.49
6.22
5.72
5.59
5.67
5.99
6.40
6.25
5.61
5.58
6.04
5.36
5.47
4.95
5.12
5.51
5.65
5.51
5.17
5.83
5.40
4.80
4.65
5.69
5.67
5.54
5.12
4.73
4.42
4.58
4.49
5.29
5.21
5.03
4.23
4.30
4.33
5.07
23.04  # remesh
4.67
4.47
4.92
4.05
4.32
3.85
3.74
3.62
3.93
3.66
3.55
4.64
3.76
4.45
4.19
4.20
4.08
4.41
4.29
4.07
3.85
3.99
4.00
3.78
3.69
3.26
4.06
3.61
3.10
3.20
4.03
3.28
3.43
3.77
3.97
3.32
3.39
3.42
2.94
3.96
2.92
4.05
3.08
3.09
3.92
3.89
3.19
3.58
3.50
3.79
3.16
3.94
4.16
3.82
4.10
4.13
3.48
