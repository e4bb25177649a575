// Moves the world on at each frame, at the pace that the viewer has chosen.
import ../play
import ./winters

// A hidden tab gets no frames, so the gap between two is limited.
const longest_frame = 0.25

pub table Pace | label: Str | speed: F64 {
  paused       | "Pause"    | 0.0
  normal       | "Play"     | 1.0
  fast         | "Fast"     | 3.0
}

pub var pace = Pace.normal

pub fn set_pace(chosen: Pace) { @pace = chosen }

task keep_time {
  var last_frame = await Window.next_frame()
  loop {
    now = await Window.next_frame()

    // No bird is lost behind the question of whether to leave.
    speed = if winters.leave_spell.running { 0.0 } else { @pace.speed }
    play.pass_time(min((now - last_frame) / 1000.0, longest_frame) * speed)
    last_frame = now
  }
}
