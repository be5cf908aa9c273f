{
  "drawers": [{ "name": "Top", "width": 400, "length": 300, "layers": [10, 10, 20] }],
  "items": [
    {
      "name": "Knife", "quantity": 3, "thickness": 14,
      "outline": "M 0,0 H 190 Q 160,21 100,20 V 15 H 0 Z", "sharp": "M 190,0 Q 160,21 100,20"
    }
  ]
}
