{
  "outline": "M500,800 C550,848 630,845 725,907 C720,852 810,839 910,836 C810,739 770,701 821,664 Q881,617 971,594 C922,555 918,515 949,454 Q975,404 1012,327 Q926,370 876,377 C841,378 832,339 830,294 C776,371 694,473 654,455 C614,436 669,284 718,178 C662,215 616,226 598,187 Q552,99 522,0 Q483,101 431,193 C410,234 368,225 316,192 C355,296 399,444 360,465 C321,487 247,389 199,316 C195,361 184,402 151,403 Q103,400 22,363 Q54,436 77,486 C104,545 99,585 50,626 Q136,643 193,686 C241,719 202,761 106,864 C202,861 289,868 284,923 C375,855 452,852 500,800 Z",
  "bites": [
    {"date": "06-10", "x": 806, "y": 512, "radius": 34},
    {"date": "07-02", "x": 175, "y": 670, "radius": 58},
    {"date": "07-05", "x": 440, "y": 325, "radius": 18}
  ],
  "panel": {"length": 1300, "neck": 150, "hem": 750, "leaf": 100}
}
