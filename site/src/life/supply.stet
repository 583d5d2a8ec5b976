// Which vessels each patch calls to when it's hungry.
import shading { Vec2 }
import ../body/network { Network }
import ../rules/circulation { Store }
import ./caliber { can_widen }
import ./tissue { Tissue, hunger }

// `suppliers` has each patch's arteries and capillaries.
pub type Supply { suppliers: List<List<Size>> }
  // No patch goes unheard.
  claim every vessels in @suppliers { not vessels.is_empty() }

// A patch calls to those that run over it. One in a hole of the lace, or beyond it, has none, and
// calls to the nearest.
pub fn Supply.new(body: Network, flesh: Tissue) -> Supply {
  claim result.suppliers.size == flesh.patches.size

  var candidates = List<Size>(), over = List.filled(flesh.patches.size, List<Size>())
  for k, vessel in body.vessels {
    if not can_widen(vessel) { continue }
    candidates.push(k)
    for point in vessel.course.points {
      if flesh.patch_at(point) is some(patch) and not over[patch].has(k) { over[patch].push(k) }
    }
  }

  suppliers = List.filled_by(flesh.patches.size, k => {
    if over[k].is_empty() { [nearest(body, candidates, flesh.patches[k].at)] } else { over[k] }
  })

  Supply { suppliers }
}

fn nearest(body: Network, candidates: [Size], place: Vec2) -> Size {
  var best = candidates[0], least = body.vessels[best].course.nearest(place).1
  for k in candidates {
    // No point of a course is farther from its start than its length, which rules most of them out.
    line = body.vessels[k].course
    if (line.start() - place).length() - line.length > least { continue }
    distance = line.nearest(place).1
    if distance < least { (best, least) = (k, distance) }
  }

  best
}

// For each vessel, the hunger of the poorest patch that calls to it.
pub fn Supply.hungers(self, stores: [Store], vessel_count: Size) -> List<F32> {
  var hungers = List.filled(vessel_count, F32(0))
  for patch, vessels in @suppliers {
    for vessel in vessels {
      hungers[vessel] = max(hungers[vessel], hunger(stores[patch]))
    }
  }

  hungers
}
