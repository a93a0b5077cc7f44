{
  "outline": "M500,1000 C520,960 560,965 590,930 C631,880 621,850 576,850 C551,845 572,815 622,795 C713,755 756,660 701,660 C666,660 614,700 600,675 C591,640 678,610 740,560 C823,490 827,410 767,425 C716,440 642,500 624,470 C611,440 699,390 747,330 C808,250 782,200 725,230 C678,255 624,310 611,280 C603,250 684,180 683,125 C683,75 623,130 610,105 C604,60 595,0 550,0 C505,35 484,104 470,154 C453,178 403,126 393,173 C384,225 453,291 441,320 C424,348 378,296 335,272 C282,244 248,291 297,367 C339,424 421,471 404,499 C382,528 316,471 267,457 C207,442 203,518 280,584 C338,631 421,660 410,693 C394,716 346,679 311,679 C256,679 293,768 382,806 C432,825 451,851 426,858 C381,858 371,887 410,934 C440,967 480,961 500,1000 Z",
  "colors": {
    "spring": "#b9cf5a",
    "summer": "#2c6a3c",
    "gold": "#e6a92e",
    "red": "#b5481c",
    "brown": "#7a4a26",
    "lace": "#c8975a",
    "background": "#16202e"
  },
  "bites": [{"date": "07-04", "x": 620, "y": 545, "radius": 28}],
  "fineness": 100
}
