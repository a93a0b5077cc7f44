{
  "outline": "M50 100 C0 90 10 30 50 0 C90 30 100 90 50 100Z",
  "fineness": 30,
  "panel": {"length": 600, "neck": 120, "hem": 400, "leaf": 100, "dpi": 50, "ripple": 3}
}
