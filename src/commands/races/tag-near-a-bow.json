{"title":"Exercise 1","camera":{"column_ms":2.0,"seconds":8.0,"distance":40.0,"height":6.0,"rows":800},"lane_width":3.0,"boats":[
{"lane":1,"name":"Ines","start":6.262,"phase":0.605,
 "hull":{"length":5.0,"beam":0.56,"height":0.28,"nose":"raked","paddlers":1},
 "speeds":[{"at":0.0,"speed":3.03},{"at":1.992,"speed":3.258},{"at":2.943,"speed":1.987}],
 "rhythm":[{"at":0.0,"strokes_per_minute":88},{"at":1.992,"strokes_per_minute":67},{"at":2.943,"strokes_per_minute":0}]},
{"lane":2,"name":"Jun","start":9.346,"phase":0.623,
 "hull":{"length":5.0,"beam":0.56,"height":0.28,"nose":"raked","paddlers":1},
 "speeds":[{"at":0.0,"speed":3.108},{"at":3.158,"speed":2.811},{"at":4.159,"speed":2.923}],
 "rhythm":[{"at":0.0,"strokes_per_minute":75},{"at":3.158,"strokes_per_minute":68}]},
{"lane":3,"name":"Noor","start":8.963,"phase":0.312,
 "hull":{"length":5.0,"beam":0.56,"height":0.28,"nose":"raked","paddlers":1},
 "speeds":[{"at":0.0,"speed":2.931},{"at":3.16,"speed":2.742},{"at":4.226,"speed":2.632}],
 "rhythm":[{"at":0.0,"strokes_per_minute":88},{"at":3.16,"strokes_per_minute":81}]},
{"lane":4,"name":"Dev","start":5.797,"phase":0.537,
 "hull":{"length":5.0,"beam":0.56,"height":0.28,"nose":"raked","paddlers":1},
 "speeds":[{"at":0.0,"speed":2.754},{"at":1.988,"speed":3.078},{"at":2.958,"speed":3.078}],
 "rhythm":[{"at":0.0,"strokes_per_minute":69},{"at":1.988,"strokes_per_minute":90}]},
{"lane":5,"name":"Kofi","start":8.518,"phase":0.662,
 "hull":{"length":5.0,"beam":0.56,"height":0.28,"nose":"raked","paddlers":1},
 "speeds":[{"at":0.0,"speed":2.97},{"at":2.938,"speed":2.829},{"at":3.947,"speed":1.952}],
 "rhythm":[{"at":0.0,"strokes_per_minute":88},{"at":2.938,"strokes_per_minute":70},{"at":3.947,"strokes_per_minute":0}]},
{"lane":6,"name":"Bo","start":9.182,"phase":0.923,
 "hull":{"length":5.0,"beam":0.56,"height":0.28,"nose":"raked","paddlers":1},
 "speeds":[{"at":0.0,"speed":2.94},{"at":3.038,"speed":3.105},{"at":4.061,"speed":2.98}],
 "rhythm":[{"at":0.0,"strokes_per_minute":92},{"at":3.038,"strokes_per_minute":67}]},
{"lane":7,"name":"Ada","start":5.982,"phase":0.159,
 "hull":{"length":5.0,"beam":0.56,"height":0.28,"nose":"raked","paddlers":1},
 "speeds":[{"at":0.0,"speed":2.865},{"at":2.0,"speed":3.117},{"at":3.155,"speed":2.929}],
 "rhythm":[{"at":0.0,"strokes_per_minute":65},{"at":2.0,"strokes_per_minute":81}]},
{"lane":8,"name":"Pia","start":6.548,"phase":0.158,
 "hull":{"length":5.0,"beam":0.56,"height":0.28,"nose":"raked","paddlers":1},
 "speeds":[{"at":0.0,"speed":3.21},{"at":2.098,"speed":3.033},{"at":3.032,"speed":2.972}],
 "rhythm":[{"at":0.0,"strokes_per_minute":91},{"at":2.098,"strokes_per_minute":92}]},
{"lane":9,"name":"Oskar","start":8.305,"phase":0.92,
 "hull":{"length":5.0,"beam":0.56,"height":0.28,"nose":"raked","paddlers":1},
 "speeds":[{"at":0.0,"speed":2.823},{"at":2.936,"speed":2.835},{"at":3.801,"speed":2.154}],
 "rhythm":[{"at":0.0,"strokes_per_minute":88},{"at":2.936,"strokes_per_minute":68},{"at":3.801,"strokes_per_minute":0}]}]}
