// A few synthesized noises. Nothing is heard until the lever is pulled or a replay is played.
import browser
import json { Json }
import storage

import ./rules/boats { steam_starts }
import ./rules/crossing { Crossing }
import ./rules/story { Event }

data Settings { is_muted: Bool = false }
Settings is Json

live settings = storage.slot("sound", Settings {})
pub live is_muted = @settings.value.is_muted

pub fn toggle() { @settings.set(Settings { is_muted: not @is_muted }) }

var audio: AudioContext? = none

// A browser only allows sound that a click or a key has started.
pub fn wake() {
  if @audio is none and window.supports("AudioContext") { @audio = AudioContext() }
}

// A note that slides from one pitch to another, in hertz and seconds.
data Note { from: F64, to: F64, length: F64, delay: F64 = 0.0, is_brassy: Bool = false }

fn slide(from: F64, to: F64, length: F64, delay: F64 = 0.0) -> Note {
  Note { from, to, length, delay }
}

fn brass(pitch: F64, length: F64, delay: F64 = 0.0) -> Note {
  Note { from: pitch * 0.97, to: pitch, length, delay, is_brassy: true }
}

// Each runner has a note of one chord, so that any band of tubas is in tune.
const tuba_pitches = [65.4, 98.0, 130.8, 82.4, 164.8, 98.0, 130.8]

fn notes_for(event: Event) -> List<Note> {
  pitch = tuba_pitches[event.runner()]
  match event.reaction {
    :oompah => [brass(pitch, 0.3), brass(pitch * 1.5, 0.4, delay: 0.28)]
    :billow => [slide(180, 520, 0.35)]
    :lunge => [slide(400, 1400, 0.2)]
    :collide => [slide(170, 70, 0.16)]
    :bristle => [slide(1500, 2100, 0.06), slide(1700, 2400, 0.06, delay: 0.07)]
    :pop => [
      slide(1100, 90, 0.07),
      slide(1300, 90, 0.07, delay: 0.06),
      slide(900, 90, 0.07, delay: 0.13),
    ]
    :ring => [slide(392, 390, 0.9), slide(941, 935, 0.5)]
    :clang => [slide(620, 610, 0.4), slide(877, 860, 0.3)]
    :flip => [slide(110, 330, 0.12)]
    :sneeze => [slide(380, 620, 0.12), slide(950, 200, 0.22, delay: 0.14)]
    :flap => [brass(620, 0.08), brass(620, 0.08, delay: 0.12), brass(880, 0.25, delay: 0.24)]
    :sway | :soar | :spill => []
  }
}

// Plays whatever happened in the crossing's latest tick.
pub fn accompany(crossing: Crossing) {
  now = crossing.team.tick
  for event in reverse crossing.team.story.events {
    if event.tick < now { break }
    play(notes_for(event))
  }

  if now == steam_starts { play([brass(196, 1.4), brass(247, 1.4)]) }
  if crossing.outcome == :cleared(now) { play([brass(294, 0.3), brass(392, 0.9, delay: 0.3)]) }
  if crossing.outcome is :snagged(tick, _, _) and tick == now {
    play([slide(200, 50, 0.3), slide(1200, 250, 1.3, delay: 0.2)])
  }

  if crossing.dunked_at.has(now) { play([slide(140, 600, 0.12)]) }
}

fn play(notes: [Note]) {
  context = @audio else return
  if @is_muted { return }
  for note in notes {
    start = context.current_time + note.delay
    end = start + note.length
    tone = OscillatorNode(context, type: if note.is_brassy { :sawtooth } else { :triangle })
    tone.frequency.set_value_at_time(note.from, start)
    tone.frequency.exponential_ramp_to_value_at_time(note.to, end)
    volume = GainNode(context)
    volume.gain.set_value_at_time(0.0, start)
    volume.gain.linear_ramp_to_value_at_time(
      if note.is_brassy { 0.04 } else { 0.09 },
      start + 0.015,
    )
    volume.gain.linear_ramp_to_value_at_time(0.0, end)
    tone.connect(volume)
    volume.connect(context.destination)
    tone.start(start)
    tone.stop(end)
  }
}
