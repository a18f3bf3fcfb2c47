// Reads back what a run has saved on the simulated machine.
import server/scenarios { read_file, read_file_bytes }
import ./pictures { Picture }

pub data TimeLapse { timeline: Text?, frames: List<List<u8>> }

// No test saves as many frames as this.
const frames_to_look_for = 70

pub fn frame_in(folder: Str, number: Int) -> List<u8>? {
  read_file_bytes("{folder}/frame-{number.zero_pad(4)}.ppm")
}

// The test fails if there's a gap in the frames' numbers.
pub fn time_lapse_in(folder: Str) -> TimeLapse {
  slots = List.filled_by(frames_to_look_for, number => frame_in(folder, number))
  frames = slots.filter_map(slot => slot)
  expect slots[..frames.size].all(slot => slot is not none)
  TimeLapse { timeline: read_file("{folder}/timeline.txt"), frames }
}

pub fn TimeLapse.picture(self, number: Int) -> Picture { Picture(@frames[number]) }
