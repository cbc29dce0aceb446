// What there is to hear: the sounds of a stroke, and a tune that gains a part with each arrival.
import ./band { Member }
import ./rolling { ticks_a_second }
import ./session { Shot }

pub type Voice = sung | plucked | reedy | deep | knock

// Times are in seconds, and a pitch is a MIDI number, in which 60 is middle C.
pub data Note { voice: Voice, pitch: Int, start: F64, length: F64 }

const beat = 0.25
const beats_in_tune = 16

// A part has a pitch for each beat, or 0 for a rest.
table part(member: Member) -> [Int; beats_in_tune] {
  :marge => [76, 0, 79, 0, 81, 79, 76, 0, 77, 0, 76, 74, 74, 0, 79, 0]
  :dex   => [43, 0, 62, 43, 43, 0, 62, 0, 43, 0, 62, 43, 43, 62, 57, 52]
  :ola   => [48, 0, 48, 47, 45, 0, 45, 43, 41, 0, 41, 42, 43, 0, 45, 47]
  :juno  => [60, 64, 67, 64, 57, 60, 64, 60, 57, 60, 65, 60, 59, 62, 67, 62]
  :rory  => [0, 55, 0, 55, 0, 52, 0, 52, 0, 53, 0, 57, 0, 55, 59, 62]
}

table voice_of(member: Member) -> Voice {
  :marge => :sung
  :dex   => :knock
  :ola   => :deep
  :juno  => :reedy
  :rory  => :plucked
}

// Those who are present play it once. The whole band plays it twice, and ends on its first chord.
pub fn tune(present: [Member]) -> List<Note> {
  beats = if present.size == Member.all.size { 2 * beats_in_tune + 1 } else { beats_in_tune }
  var notes = List<Note>()
  for member in present {
    for i in 0..beats {
      pitch = part(member)[i % beats_in_tune]
      length = if i == 2 * beats_in_tune { 8.0 * beat } else { 2.0 * beat }
      if pitch != 0 {
        notes.push(Note { voice: voice_of(member), pitch, start: F64(i) * beat, length })
      }
    }
  }

  notes
}

// The tap of the putter, and then each drop or splash at the moment that it's seen.
pub fn of_shot(shot: Shot) -> List<Note> {
  var notes: List<Note> = [Note { voice: :knock, pitch: 84, start: 0.0, length: 0.07 }]
  for path in shot.paths.filter_map(found => found) {
    start = F64(path.points.size) / F64(ticks_a_second)
    match path.ending {
      :drops => notes.push(Note { voice: :sung, pitch: 84, start, length: 0.4 })
      :splashes => notes.push(Note { voice: :knock, pitch: 67, start, length: 0.3 })
      :rests(_) => {}
    }
  }

  notes
}

expect tune([]).is_empty()
expect Set.of(tune([:dex, :ola]).map(note => note.voice)) == Set.of([Voice.knock, Voice.deep])
expect tune(Member.all).map(note => note.start).max() == 8.0
