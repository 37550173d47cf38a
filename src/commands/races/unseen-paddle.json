{"title":"Playboat dash","camera":{"column_ms":2.0,"seconds":8.0,"distance":40.0,"height":9.0,"rows":800},"lane_width":3.0,"boats":[
{"lane":2,"name":"Pia","start":4.616,
 "speeds":[{"at":0.0,"speed":1.974},{"at":2.178,"speed":2.265},{"at":3.073,"speed":2.038}],
 "hull":{"length":1.9,"beam":0.66,"height":0.3,"nose":"round","paddlers":1},
 "rhythm":[{"at":0.0,"strokes_per_minute":85},{"at":2.178,"strokes_per_minute":87}],
 "phase":0.649},
{"lane":6,"name":"Cleo","start":4.474,
 "speeds":[{"at":0.0,"speed":2.104},{"at":2.176,"speed":2.009},{"at":3.277,"speed":1.506}],
 "hull":{"length":1.9,"beam":0.66,"height":0.3,"nose":"round","paddlers":1},
 "rhythm":[{"at":0.0,"strokes_per_minute":97},{"at":2.176,"strokes_per_minute":87},{"at":3.277,"strokes_per_minute":0}],
 "phase":0.632}]}
