// What the captioning program and the server agree on before a service.

pub type Width = Int where 10 <= it <= 200
pub type Speed = Int where 1 <= it <= 100
pub type Wait = Duration where 0s <= it <= 10s

pub data Terms {
  width: Width = 32,  // the most columns in a caption
  speed: Speed = 12,  // how many columns the reader gets through in a second
  wait: Wait = 1.5s,  // how long a word is held in case it's corrected
}
