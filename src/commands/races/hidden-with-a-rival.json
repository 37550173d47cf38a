{"title":"K2 sprint, seed 2","camera":{"column_ms":1.0,"seconds":8.0,"distance":40.0,"height":8.0,"rows":800},"lane_width":3.0,"boats":[
{"lane":1,"name":"Sol and Kofi","start":14.138,
 "speeds":[{"at":0.0,"speed":5.283},{"at":2.752,"speed":4.992},{"at":3.822,"speed":4.942}],
 "hull":{"length":6.5,"beam":0.47,"height":0.24,"nose":"plumb","paddlers":2},
 "rhythm":[{"at":0.0,"strokes_per_minute":118},{"at":2.752,"strokes_per_minute":119}],
 "phase":0.598},
{"lane":2,"name":"Jun and Dev","start":10.997,
 "speeds":[{"at":0.0,"speed":5.475},{"at":2.114,"speed":4.929},{"at":3.27,"speed":2.957}],
 "hull":{"length":6.5,"beam":0.47,"height":0.24,"nose":"raked","paddlers":2},
 "rhythm":[{"at":0.0,"strokes_per_minute":134},{"at":2.114,"strokes_per_minute":133},{"at":3.27,"strokes_per_minute":0}],
 "phase":0.996},
{"lane":3,"name":"Eli and Ravi","start":14.138,
 "speeds":[{"at":0.0,"speed":5.231},{"at":2.748,"speed":5.059},{"at":3.545,"speed":3.338}],
 "hull":{"length":6.5,"beam":0.47,"height":0.24,"nose":"plumb","paddlers":2},
 "rhythm":[{"at":0.0,"strokes_per_minute":132},{"at":2.748,"strokes_per_minute":108},{"at":3.545,"strokes_per_minute":0}],
 "phase":0.384},
{"lane":4,"name":"Bo and Mika","start":11.486,
 "speeds":[{"at":0.0,"speed":5.21},{"at":2.117,"speed":5.642},{"at":3.1,"speed":5.811}],
 "hull":{"length":6.5,"beam":0.47,"height":0.24,"nose":"plumb","paddlers":2},
 "rhythm":[{"at":0.0,"strokes_per_minute":134},{"at":2.117,"strokes_per_minute":132}],
 "phase":0.683}]}
