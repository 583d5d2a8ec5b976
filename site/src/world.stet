// The whole living body, with nothing about how it's drawn.
import ./body/network { Network }

pub type World { pub readonly network: Network }

pub fn World.new(seed: Int) -> World { World { network: Network(seed) } }
