import test_tabs { BrowserTab, css }
import ./speaker { Speaker }

// It makes no sound, and is always three quarters of the way through its loop.
pub data FakeSpeaker {}

pub FakeSpeaker is Speaker {
  fn start_loop(self, _samples: [F32]) -> Bool { true }
  fn swap_loop(self, _samples: [F32]) {}
  fn seek(self, _place: F64) {}
  fn place(self) -> F64 { 0.75 }
  fn stop(self) {}
  fn play_once(self, _samples: [F32]) {}
}

pub fn roller_x(tab: BrowserTab) -> F64 {
  transform = tab.attribute(css("#steamroller"), "transform") else panic("there's no roller")
  (x, _) = transform.replace("translate(", "").cut(' ')
  x.to_float() else panic("the roller's transform has another form")
}
