[47m[46X[46C[0m
[47m  [40m[14X[14C[47m  [40m[10X[10C[47m  [40m[14X[14C[47m  [0m
[47m  [40m  [47m[10X[10C[40m  [47m  [40m[4X[4C[47m  [40m[4X[4C[47m  [40m  [47m[10X[10C[40m  [47m  [0m
[47m  [40m  [47m  [40m[6X[6C[47m  [40m  [47m[4X[4C[40m[6X[6C[47m[4X[4C[40m  [47m  [40m[6X[6C[47m  [40m  [47m  [0m
[47m  [40m  [47m  [40m[6X[6C[47m  [40m  [47m[4X[4C[40m  [47m  [40m[4X[4C[47m  [40m  [47m  [40m[6X[6C[47m  [40m  [47m  [0m
[47m  [40m  [47m  [40m[6X[6C[47m  [40m  [47m  [40m  [47m[6X[6C[40m  [47m  [40m  [47m  [40m[6X[6C[47m  [40m  [47m  [0m
[47m  [40m  [47m[10X[10C[40m  [47m  [40m  [47m  [40m  [47m[6X[6C[40m  [47m[10X[10C[40m  [47m  [0m
[47m  [40m[14X[14C[47m  [40m  [47m  [40m  [47m  [40m  [47m  [40m[14X[14C[47m  [0m
[47m[18X[18C[40m[8X[8C[47m[20X[20C[0m
[47m  [40m[6X[6C[47m[4X[4C[40m[4X[4C[47m  [40m[18X[18C[47m[4X[4C[40m[4X[4C[47m  [0m
[47m  [40m  [47m[4X[4C[40m  [47m  [40m  [47m[6X[6C[40m[4X[4C[47m[8X[8C[40m[4X[4C[47m[10X[10C[0m
[47m  [40m  [47m[10X[10C[40m  [47m[4X[4C[40m[4X[4C[47m[4X[4C[40m[8X[8C[47m  [40m  [47m  [40m  [47m  [0m
[47m[6X[6C[40m  [47m  [40m[4X[4C[47m  [40m  [47m  [40m[4X[4C[47m  [40m  [47m[6X[6C[40m[4X[4C[47m[8X[8C[0m
[47m[6X[6C[40m  [47m  [40m  [47m  [40m  [47m[6X[6C[40m  [47m[4X[4C[40m  [47m  [40m[4X[4C[47m  [40m[6X[6C[47m  [0m
[47m[18X[18C[40m[6X[6C[47m[8X[8C[40m[4X[4C[47m  [40m[4X[4C[47m[4X[4C[0m
[47m  [40m[14X[14C[47m[4X[4C[40m  [47m  [40m[12X[12C[47m  [40m  [47m  [40m  [47m  [0m
[47m  [40m  [47m[10X[10C[40m  [47m  [40m[4X[4C[47m[4X[4C[40m[4X[4C[47m[4X[4C[40m  [47m[10X[10C[0m
[47m  [40m  [47m  [40m[6X[6C[47m  [40m  [47m[4X[4C[40m[12X[12C[47m[4X[4C[40m  [47m[8X[8C[0m
[47m  [40m  [47m  [40m[6X[6C[47m  [40m  [47m[6X[6C[40m[4X[4C[47m  [40m  [47m[4X[4C[40m  [47m[10X[10C[0m
[47m  [40m  [47m  [40m[6X[6C[47m  [40m  [47m  [40m[6X[6C[47m  [40m  [47m  [40m[14X[14C[47m  [0m
[47m  [40m  [47m[10X[10C[40m  [47m  [40m  [47m  [40m[4X[4C[47m  [40m  [47m  [40m[4X[4C[47m[10X[10C[0m
[47m  [40m[14X[14C[47m  [40m  [47m[6X[6C[40m  [47m  [40m[6X[6C[47m[6X[6C[40m  [47m  [0m
[47m[46X[46C[0m
next
[47m                                              [0m
[47m  [14C  [2C      [2C  [14C  [0m
[47m  [2C          [2C  [2C  [4C    [2C          [2C  [0m
[47m  [2C  [6C  [2C  [10C  [2C  [6C  [2C  [0m
[47m  [2C  [6C  [2C        [4C  [2C  [6C  [2C  [0m
[47m  [2C  [6C  [2C  [2C  [2C  [2C  [2C  [6C  [2C  [0m
[47m  [2C          [2C    [2C  [4C  [2C          [2C  [0m
[47m  [14C  [2C  [2C  [2C  [14C  [0m
[47m                    [8C                  [0m
[47m  [2C    [14C    [4C    [2C  [6C  [0m
[47m      [2C                  [2C  [4C    [2C  [2C  [0m
[47m            [8C  [2C      [4C    [6C  [0m
[47m        [6C      [6C        [2C  [2C      [0m
[47m    [2C    [2C  [4C  [2C      [2C  [2C    [6C  [0m
[47m                  [4C    [10C      [2C  [0m
[47m  [14C  [6C  [4C  [8C      [0m
[47m  [2C          [2C  [4C      [4C      [2C  [2C  [0m
[47m  [2C  [6C  [2C  [2C  [6C  [2C  [4C  [2C    [0m
[47m  [2C  [6C  [2C  [2C  [2C  [4C      [4C      [0m
[47m  [2C  [6C  [2C          [2C  [14C  [0m
[47m  [2C          [2C      [6C  [2C      [6C  [0m
[47m  [14C  [2C  [6C      [4C        [0m
[47m                                              [0m
