{
  "clearance": 1,
  "wall": 6,
  "finger": 18,
  "drawers": [
    { "name": "Knives and flatware", "width": 560, "length": 400, "layers": [5, 10, 10] },
    { "name": "Scoops and servers", "width": 560, "length": 400, "layers": [10, 20, 20, 20] }
  ],
  "items": [
    {
      "name": "Chef's knife", "quantity": 2, "thickness": 22, "balance": [135, 16],
      "outline": "M 8,0 H 240 Q 300,2 330,16 Q 280,48 200,48 H 126 V 30 Q 126,22 116,22 Q 70,28 30,24 Q 22,24 18,30 Q 0,32 0,16 Q 0,0 8,0 Z",
      "sharp": "M 330,16 Q 280,48 200,48 H 126"
    },
    {
      "name": "Bread knife", "quantity": 1, "thickness": 20,
      "outline": "M 8,0 H 310 Q 342,4 350,30 H 124 V 21 Q 70,26 26,22 L 16,28 Q 0,28 0,14 Q 0,0 8,0 Z",
      "sharp": "M 350,30 H 124"
    },
    {
      "name": "Paring knife", "quantity": 4, "thickness": 14,
      "outline": "M 7,0 H 150 Q 175,1 190,8 Q 160,21 100,20 V 15 Q 50,20 7,17 A 8.6,8.6 0 0 1 7,0 Z",
      "sharp": "M 190,8 Q 160,21 100,20"
    },
    {
      "name": "Turner", "quantity": 2, "thickness": 24,
      "outline": "M 10,-10 H 120 L 130,-6 H 165 Q 180,-6 186,-32 L 274,-38 Q 280,-38 280,-32 V 32 Q 280,38 274,38 L 186,32 Q 180,6 165,6 H 130 L 120,10 H 10 A 10,10 0 0 1 10,-10 Z"
    },
    {
      "name": "Serving fork", "quantity": 2, "thickness": 13,
      "outline": "M 8,-8 L 130,-4 Q 145,-4 155,-14 L 225,-12 L 172,-7 V -3 L 225,0 L 172,3 V 7 L 225,12 L 155,14 Q 145,4 130,4 L 8,8 A 8,8 0 0 1 8,-8 Z"
    },
    {
      "name": "Tasting spoon", "quantity": 4, "thickness": 5,
      "outline": "M 6,-6 L 88,-2.5 C 100,-3 102,-15 118,-15 C 146,-13 146,13 118,15 C 102,15 100,3 88,2.5 L 6,6 A 6,6 0 0 1 6,-6 Z"
    },
    {
      "name": "Shears", "quantity": 1, "thickness": 15,
      "outline": "M 210,0 Q 170,-11 105,-11 Q 85,-11 72,-26 C 45,-58 -25,-35 10,-6 Q 20,-1 40,0 Q 20,1 10,6 C -25,35 45,58 72,26 Q 85,11 105,11 Q 170,11 210,0 Z"
    },
    {
      "name": "Portion scoop", "quantity": 4, "thickness": 42,
      "outline": "M 12,-12 H 105 L 112,-26 H 124 V -8 H 158 A 31,31 0 1 1 158,8 H 115 L 105,12 H 12 A 12,12 0 0 1 12,-12 Z"
    },
    {
      "name": "Ladle", "quantity": 2, "thickness": 65,
      "outline": "M 10,-10 L 215,-6 A 43,43 0 1 1 215,6 L 10,10 A 10,10 0 0 1 10,-10 Z"
    },
    {
      "name": "Tongs", "quantity": 1, "thickness": 30,
      "outline": "M 10,-11 L 190,-36 Q 220,-48 240,-32 L 190,-28 L 30,-4 V 4 L 190,28 L 240,32 Q 220,48 190,36 L 10,11 A 11,11 0 0 1 10,-11 Z"
    },
    {
      "name": "Ring mould", "quantity": 3, "thickness": 45,
      "outline": "M 0,0 A 30,30 0 0 1 60,0 A 30,30 0 0 1 0,0 Z"
    },
    {
      "name": "Steel", "quantity": 1, "thickness": 18,
      "outline": "M 0,0 H 340 V 50 H 0 Z"
    }
  ]
}
