// The probes that are on one body, and what's been done to it in this second.
import shading { Vec2 }
import ../body/network { Network, Site, heart }
import ../click/click { Tolerance }
import ../world { World, ticks_per_second }
import ./probe { Probe }
import ./reading { Deed, Reading }

pub const most_probes = 4

pub table Refusal | message: Str {
  no_vessel       | "There's no vessel there to measure."
  too_many        | "There are four probes already. Take one off first."
}

pub type Probes {
  pub readonly on: List<Probe> = [],
  last_number: Size = 0,
  deeds: Set<Deed> = Set(),
}
  claim @on.size <= 4
  claim every one in @on { 1 <= one.number <= @last_number and one.site.vessel != heart }
  // They're in the order of their numbers, and no stretch has two.
  claim every later in 0..@on.size {
    every earlier in 0..later {
      @on[earlier].number < @on[later].number and @on[earlier].site.vessel != @on[later].site.vessel
    }
  }
  // A number that has been given out is never given again.
  claim every method { @last_number >= old @last_number }
  claim every method except [watch] {
    every one in @on {
      one.number > old @last_number or any earlier in old @on { identical(one, earlier) }
    }
  }

pub fn Probes.new() -> Probes { Probes {} }

// Puts a probe on the stretch that's here, or takes its probe off. Fails with a Refusal. Unlike a
// clip, a probe doesn't draw a click to itself, or its neighbor could never have one.
pub fn Probes.toggle(edit self, body: World, place: Vec2, tolerance: Tolerance) {
  claim if fails { identical(self, old self) }

  site = click.probe_site(body, place, tolerance) else fail Refusal.no_vessel
  if @on.find_where(one => one.site.vessel == site.vessel) is some(k) {
    @on.remove(k)
    return
  }

  if @on.size >= most_probes { fail Refusal.too_many }
  @last_number += 1
  @on.push(Probe(@last_number, site, body))
}

pub fn Probes.remove(edit self, number: Int) {
  if @on.find_where(one => one.number == number) is some(k) { @on.remove(k) }
}

// Takes off any probe whose bypass has been taken out.
pub fn Probes.drop_removed(edit self, body: Network) {
  claim identical(@on, (old @on).filter(one => not body.vessels[one.site.vessel].is_out))

  @on.retain(one => not body.vessels[one.site.vessel].is_out)
}

// A deed belongs to the second of the body's next tick.
pub fn Probes.note(edit self, deed: Deed) { @deeds.add(deed) }

// Takes in the tick that the body has just run, and returns the readings that it ends.
pub fn Probes.watch(edit self, body: World) -> List<Reading> {
  claim @on.size == old @on.size
  claim every k, one in old @on { @on[k].number == one.number and @on[k].site == one.site }
  claim every k, one in old @on { one.arrow is none or @on[k].arrow == one.arrow }

  // Each reading is one probe's count of its own stretch.
  claim every taken in result {
    any one in old @on { one.has_counted(taken, body) }
  }

  actions = Deed.all.filter(deed => @deeds.has(deed))
  var readings = List<Reading>()
  for k, edit one in @on {
    invariant every taken in readings {
      any earlier in old @on { earlier.has_counted(taken, body) }
    }

    if one.watch(body, actions) is some(taken) {
      prove (old @on)[k].has_counted(taken, body)
      readings.push(taken)
    }
  }

  if body.ticks % ticks_per_second == 0 { @deeds.clear() }
  readings
}
