{
  "ratio": 4.5,
  "backgrounds": [
    {"picture": "sunset.jpg", "position": [80, 30]},
    "snow.jpg",
    "linear-gradient(120deg, #123, #367)"
  ],
  "layers": ["linear-gradient(to right, rgb(0 0 0 / 30%), transparent 70%)"],
  "screens": [
    {
      "name": "phone",
      "size": [390, 640],
      "position": [70, 50],
      "layers": ["linear-gradient(to top, rgb(0 0 0 / 30%), transparent 70%)"],
      "words": [
        {"text": "Chase", "mask": "masks/chase.png", "x": 16, "y": 200, "color": "white", "ratio": 3},
        {"text": "the", "mask": "masks/the.png", "x": 254, "y": 200, "color": "white", "ratio": 3},
        {"text": "light", "mask": "masks/light.png", "x": 16, "y": 280, "color": "white", "ratio": 3},
        {"text": "Guided", "mask": "masks/guided.png", "x": 16, "y": 380, "color": "#ffffffe6"},
        {"text": "mountain", "mask": "masks/mountain.png", "x": 103, "y": 380, "color": "#ffffffe6"},
        {"text": "walks", "mask": "masks/walks.png", "x": 215, "y": 380, "color": "#ffffffe6"}
      ]
    },
    {
      "name": "tablet",
      "size": [640, 300],
      "words": [
        {"text": "Chase", "mask": "masks/chase.png", "x": 30, "y": 160, "color": "white", "ratio": 3},
        {"text": "the", "mask": "masks/the.png", "x": 268, "y": 160, "color": "white", "ratio": 3},
        {"text": "light", "mask": "masks/light.png", "x": 408, "y": 160, "color": "white", "ratio": 3},
        {"text": "Guided", "mask": "masks/guided.png", "x": 30, "y": 255, "color": "#ffffffe6"},
        {"text": "mountain", "mask": "masks/mountain.png", "x": 117, "y": 255, "color": "#ffffffe6"},
        {"text": "walks", "mask": "masks/walks.png", "x": 229, "y": 255, "color": "#ffffffe6"}
      ]
    },
    {
      "name": "desktop",
      "size": [800, 400],
      "words": [
        {"text": "Chase", "mask": "masks/chase.png", "x": 70, "y": 112, "color": "white", "ratio": 3},
        {"text": "the", "mask": "masks/the.png", "x": 308, "y": 112, "color": "white", "ratio": 3},
        {"text": "light", "mask": "masks/light.png", "x": 448, "y": 112, "color": "white", "ratio": 3},
        {"text": "Guided", "mask": "masks/guided.png", "x": 70, "y": 212, "color": "#ffffffe6"},
        {"text": "mountain", "mask": "masks/mountain.png", "x": 157, "y": 212, "color": "#ffffffe6"},
        {"text": "walks", "mask": "masks/walks.png", "x": 269, "y": 212, "color": "#ffffffe6"}
      ]
    }
  ]
}
