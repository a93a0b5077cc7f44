{
  "outline": "M500,930 L571,916 L641,915 L636,901 L682,899 L676,885 L724,873 L715,861 L759,838 L748,829 L785,797 L772,790 L802,750 L787,746 L808,698 L794,697 L806,643 L791,645 L796,586 L781,589 L778,528 L764,532 L754,469 L740,474 L724,410 L711,416 L690,352 L677,359 L653,295 L641,303 L614,241 L602,248 L575,188 L564,196 L538,138 L526,145 L503,89 L491,96 L473,42 L461,48 L441,0 L439,48 L425,42 L424,96 L410,89 L404,145 L390,138 L379,196 L365,188 L352,248 L338,241 L324,303 L310,295 L296,359 L282,352 L270,416 L256,410 L246,474 L232,469 L227,532 L213,528 L213,589 L198,586 L205,645 L190,643 L205,697 L190,698 L212,746 L198,750 L228,790 L214,797 L252,829 L241,838 L285,861 L276,873 L324,885 L318,899 L364,901 L359,915 L429,916 L500,930 Z",
  "colors": {"gold": "#f7d23e", "red": "#e08a1e", "background": "white"},
  "fineness": 60
}
