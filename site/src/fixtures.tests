// The places, lines and messages that many tests share. Places are in the first body's micrometers.
import shading { Vec2, vec2 }
import ./click/click { Tolerance }
import ./measure/reading { Picoliters }

// The main artery beside the heart, and the two great veins beside the lungs.
pub const artery = vec2(-980, 0)
pub const upper_vein = vec2(-980, -800)
pub const lower_vein = vec2(-980, 800)

// The channel through the heart, a strand of a lung, and the vein between them.
pub const in_heart = vec2(-1130, 0)
pub const lung = vec2(-1160, 400)
pub const lung_vein = vec2(-1255, 70)

// Two capillaries that leave one fork.
pub const slow_branch = vec2(311, 122)
pub const fast_branch = vec2(334, 147)

// This is off the leaf, and out of reach of any vessel.
pub const dark = vec2(1400, 900)

// Bypasses from the main artery to each great vein.
pub const upper: List<Vec2> = [vec2(-900, -6), vec2(-848, -841)]
pub const lower: List<Vec2> = [vec2(-900, -6), vec2(-848, 841)]
pub const upper_middle = vec2(-874, -423)
pub const lower_middle = vec2(-874, 418)

// A short bypass from an artery to a vein.
pub const shunt: List<Vec2> = [vec2(-650, -130), vec2(-800, -450)]

// A bypass that goes out over the dark, where nothing else could be seen or clicked.
pub const detour: List<Vec2> = [
  vec2(1030, -150), vec2(1300, -500), vec2(1300, -700), vec2(1000, -590),
]

pub const detour_middle = vec2(1300, -600)

// A click's tolerance while the whole leaf is in view on a laptop.
pub const whole_leaf = Tolerance { reach: 41, blur: 2.93 }

// One that reaches this far, on a screen so fine that each clip is its true size.
pub fn within(reach: F32) -> Tolerance { Tolerance { reach, blur: 0 } }

pub const loose_end = "A bypass has to start and end on a vessel."
pub const too_long = "That's too long for a bypass."
pub const no_bypass = "There's no bypass there. Drag from one vessel to another to draw one."
pub const no_room = "There's no room for another bypass. Click one to take it out."
pub const no_vessel = "There's no vessel there to measure."

// A flow may differ by 1%, or by 0.01 if that's more.
pub fn is_near(flow: Picoliters, expected: Picoliters) -> Bool {
  (flow - expected).units.abs() <= max(expected.units.abs() / 100, 10)
}
