// The race files that the commands' tests use, and what each is there for.
import ../race { Boat, Camera, StartDistance }
import ../samples { race_of, steady, stopping, tall }

// Two boats, a column apart. It's quick to draw, and tests edit it to make a bad file.
pub const duel = `
  {"title":"Duel","camera":{"rows":100,"column_ms":2,"seconds":3},"boats":[
  {"lane":1,"name":"Ada","start":5,"speeds":[{"at":0,"speed":5}]},
  {"lane":2,"name":"Bo","start":4.99,"speeds":[{"at":0,"speed":5}]}]}
  `

// The duel with fewer columns still, for tests that draw it at every step of a save.
pub const brief_duel = duel.replace(`"column_ms":2`, `"column_ms":20`)

// Lanes 1 and 3 tie, ahead of lanes 2 and 5. All are in view, and lane 4 is empty.
pub const tie_for_first = `
  {"title":"Heat 1","camera":{"column_ms":5,"rows":300},"boats":[
  {"lane":1,"start":2,"speeds":[{"at":0,"speed":4}]},
  {"lane":2,"start":2.02,"speeds":[{"at":0,"speed":4}]},
  {"lane":3,"start":2,"speeds":[{"at":0,"speed":4}]},
  {"lane":5,"start":2.06,"speeds":[{"at":0,"speed":4}]}]}
  `

// Four bows within two columns, which only a close-up can tell apart.
pub const tie_for_second = `
  {"title":"Heat 2","camera":{"column_ms":2,"rows":400},"boats":[
  {"lane":1,"start":2.008,"speeds":[{"at":0,"speed":4}],"name":"Ada"},
  {"lane":2,"start":2,"speeds":[{"at":0,"speed":4}],"name":"Bo"},
  {"lane":4,"start":2.008,"speeds":[{"at":0,"speed":4}],"name":"Cleo"},
  {"lane":5,"start":2.016,"speeds":[{"at":0,"speed":4}],"name":"Dev"}]}
  `

// Its photo has 11 columns, so it's narrower than a close-up.
pub const on_the_line = `
  {"title":"On the line","camera":{"column_ms":5,"seconds":0.05,"rows":300},"boats":[
  {"lane":1,"start":0.04,"speeds":[{"at":0,"speed":4}]},
  {"lane":2,"start":0.02,"speeds":[{"at":0,"speed":4}]}]}
  `

// Lane 5's paddle is first to the line, and lane 2's bow is hidden with no rival near it.
pub const club_final: Str = embed "../../examples/club-final.json"

// Lane 1 hides the tip of lane 2's bow, but not the deck just behind it.
pub const tip_hidden = `
  {"camera":{"height":1,"column_ms":10},"boats":[
  {"lane":1,"start":3.5,"speeds":[{"at":0,"speed":5}],"hull":{"height":0.26}},
  {"lane":2,"start":5.001,"speeds":[{"at":0,"speed":5}],"hull":{"height":0.3,"nose":"round"}},
  {"lane":3,"start":5,"speeds":[{"at":0,"speed":5}],"hull":{"height":0.4}}]}
  `

// A box around its blade reaches the line at 0.897 s, and the blade's edge at 0.929 s.
pub const resting_paddle = `
  {"boats":[{"lane":1,"start":2,"speeds":[{"at":0,"speed":2}],"hull":{"length":1.5,"height":0.15},
   "phase":0.21,"rhythm":[{"at":0,"strokes_per_minute":0}]}]}
  `

// It takes 102 s, which is longer than the camera runs by default.
pub const long_race = `
  {"title":"K1 500 m","boats":[
  {"lane":1,"name":"Ada","start":500,"speeds":[{"at":0,"speed":0},{"at":4,"speed":5}]},
  {"lane":3,"name":"Bo","start":500,"speeds":[{"at":0,"speed":0},{"at":3.999,"speed":5}]},
  {"lane":5,"name":"Cleo","start":500,"speeds":[{"at":0,"speed":0},{"at":4.001,"speed":5}]}]}
  `

// Lane 1 crosses and backs out, and lane 3 first touches the line between two columns.
pub const backing_out = `
  {"camera":{"column_ms":20,"seconds":6},"boats":[
  {"lane":1,"start":1.999,
   "speeds":[{"at":0,"speed":4},{"at":2,"speed":-4},{"at":3,"speed":4}]},
  {"lane":3,"start":2.02,
   "speeds":[{"at":0,"speed":4},{"at":2.02,"speed":-4},{"at":3,"speed":4}]},
  {"lane":5,"start":6,"speeds":[{"at":0,"speed":4}]}]}
  `

// Seen from high up, its own paddle covers its bow.
pub const behind_own_paddle = `
  {"camera":{"height":20,"rows":200,"seconds":2},"boats":[
  {"lane":1,"start":2,"speeds":[{"at":0,"speed":2}],
   "hull":{"length":1.5,"nose":"round"},"phase":0.77}]}
  `

// Three boats tie. Lane 1 comes last, but waits with its paddle over the line from the start.
pub const waiting_paddle = `
  {"boats":[
  {"lane":3,"start":10,"speeds":[{"at":0,"speed":5}]},
  {"lane":5,"start":9.996,"speeds":[{"at":0,"speed":5}]},
  {"lane":7,"start":9.998,"speeds":[{"at":0,"speed":5}]},
  {"lane":1,"start":0.1,"speeds":[{"at":2,"speed":0},{"at":2.5,"speed":3}],
   "hull":{"length":1.5},"rhythm":[{"at":0,"strokes_per_minute":0}],"phase":0.07}]}
  `

// Lane 2 stops after 4 m, so `start` decides whether it finishes. The camera is low enough for the
// boat in lane 1 to hide it.
fn stops_behind(near: Boat, start: StartDistance) -> Text {
  camera = Camera { column_ms: 5, seconds: 3, height: 0.5 }
  race_of([tall(near), stopping(2, start)], camera).to_file()
}

// Lane 1 stops across the line, so these two have the same photo.
pub fn stops_short() -> Text { stops_behind(stopping(1, 2), 4.01) }

pub fn stops_over() -> Text { stops_behind(stopping(1, 2), 3.99) }

// Lane 1 goes on, so the photo shows that lane 2 didn't finish.
pub fn cover_goes_by() -> Text { stops_behind(steady(1, 2), 4.01) }

// The rest were once made from seeds. They're saved in races/, since they have to stay as they are.

// Lane 3's bow is hidden, and lane 1 arrives within its times, so neither place can be worked out.
pub const hidden_with_a_rival: Str = embed "races/hidden-with-a-rival.json"

// Lanes 2 and 4 are hidden at different times, so both places can be worked out.
pub const hidden_apart: Str = embed "races/hidden-apart.json"

// Lane 2's paddle just reaches the line before its bow, but the photo has no whole pixel of it.
pub const unseen_paddle: Str = embed "races/unseen-paddle.json"

// The usual place for lane 8's tag is on lane 7's raked bow.
pub const tag_near_a_bow: Str = embed "races/tag-near-a-bow.json"

// Just what `invent 7 --boats 3 --lesson tie` prints.
pub const invented_tie: Str = embed "races/invented-tie.json"
