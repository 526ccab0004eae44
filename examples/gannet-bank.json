{
  "name": "Gannet Bank",
  "heading": 62.5,
  "alternate": true,
  "line_spacing": 400,
  "point_spacing": 25,
  "cable_length": 3000,
  "boundary": [
    [430000, 6300000], [444000, 6302000], [456000, 6311000], [452000, 6322000],
    [443000, 6318000], [440000, 6313000], [435000, 6316000], [426000, 6310000]
  ],
  "zones": [
    {"name": "Platform Alpha", "margin": 500, "circle": {"centre": [438000, 6307000], "radius": 500}},
    {"name": "Weather buoy", "margin": 400, "circle": {"centre": [426500, 6304500], "radius": 0}},
    {"name": "Wind farm", "margin": 300,
     "polygon": [[447000, 6311000], [450000, 6311500], [449500, 6314500], [447500, 6313500]]}
  ]
}
