{"title":"Sea kayak race, seed 1","camera":{"column_ms":2.0,"seconds":8.0,"distance":40.0,"height":7.0,"rows":800},"lane_width":3.0,"boats":[
{"lane":1,"name":"Hana","start":5.996,
 "speeds":[{"at":0.0,"speed":3.006},{"at":1.998,"speed":2.997},{"at":3.126,"speed":3.086}],
 "hull":{"length":5.0,"beam":0.56,"height":0.28,"nose":"raked","paddlers":1},
 "rhythm":[{"at":0.0,"strokes_per_minute":74},{"at":1.998,"strokes_per_minute":86}],
 "phase":0.816},
{"lane":2,"name":"Ines","start":8.5,
 "speeds":[{"at":0.0,"speed":2.841},{"at":2.832,"speed":3.162},{"at":3.881,"speed":2.245}],
 "hull":{"length":5.0,"beam":0.56,"height":0.28,"nose":"raked","paddlers":1},
 "rhythm":[{"at":0.0,"strokes_per_minute":67},{"at":2.832,"strokes_per_minute":87},{"at":3.881,"strokes_per_minute":0}],
 "phase":0.292},
{"lane":3,"name":"Sol","start":5.927,
 "speeds":[{"at":0.0,"speed":3.12},{"at":2.002,"speed":2.802},{"at":2.852,"speed":2.633}],
 "hull":{"length":5.0,"beam":0.56,"height":0.28,"nose":"raked","paddlers":1},
 "rhythm":[{"at":0.0,"strokes_per_minute":82},{"at":2.002,"strokes_per_minute":66}],
 "phase":0.999},
{"lane":4,"name":"Fen","start":8.133,
 "speeds":[{"at":0.0,"speed":2.829},{"at":2.928,"speed":2.727},{"at":3.898,"speed":2.617}],
 "hull":{"length":5.0,"beam":0.56,"height":0.28,"nose":"raked","paddlers":1},
 "rhythm":[{"at":0.0,"strokes_per_minute":91},{"at":2.928,"strokes_per_minute":74}],
 "phase":0.14}]}
