{
  "ratio": 4.5,
  "size": [800, 400],
  "backgrounds": ["sunset.jpg", "snow.jpg", "linear-gradient(120deg, #123, #367)"],
  "layers": ["linear-gradient(to right, rgb(0 0 0 / 30%), transparent 70%)"],
  "words": [
    {"text": "Chase", "mask": "masks/chase.png", "x": 70, "y": 112, "color": "white", "ratio": 3},
    {"text": "the", "mask": "masks/the.png", "x": 308, "y": 112, "color": "white", "ratio": 3},
    {"text": "light", "mask": "masks/light.png", "x": 448, "y": 112, "color": "white", "ratio": 3},
    {"text": "Guided", "mask": "masks/guided.png", "x": 70, "y": 212, "color": "#ffffffe6"},
    {"text": "mountain", "mask": "masks/mountain.png", "x": 157, "y": 212, "color": "#ffffffe6"},
    {"text": "walks", "mask": "masks/walks.png", "x": 269, "y": 212, "color": "#ffffffe6"}
  ]
}
