// What a click takes, with Measure, Bypass or Pinch. A tap or a key is a click too. paint.stet
// finds the vessels that lie at a place, and the rules here choose among them. Look takes a cell
// and not a vessel, so it asks paint.stet for itself, in Microscope.aim.
import shading { Vec2 }
import ../body/bypass
import ../body/network { Network, Site, heart }
import ../life/caliber
import ../measure/reading { Deed }
import ../shape/clip { Clip }
import ../world { World }
import ./paint { Pile }

// What the zoom means for a click, in micrometers. `reach` is how far it can get over bare tissue.
// `blur` is the width of one of the screen's pixels, which sets how large a clip is drawn.
pub data Tolerance { reach: F32, blur: F32 }

// ## Measure

// Where a click would put a probe. It goes by the vessels as they're drawn.
pub fn probe_site(body: World, place: Vec2, tolerance: Tolerance) -> Site? {
  site_in(body.network, paint.drawn(body.network, body.calibers, place), place, tolerance.reach)
}

// A click takes the vessel that's on top, or on bare tissue, the nearest that's within reach. It
// never takes the heart, and among bypasses it takes the one that a removal would.
fn site_in(body: Network, pile: Pile, place: Vec2, reach: F32) -> Site? {
  proved require every found in pile.paints { body.has(found.vessel) }
  proved require pile.top is not some(top) or body.has(top.vessel)
  claim if result is some(site) { site.vessel != heart and body.has(site.vessel) }
  claim if result is some(site) and body.vessels[site.vessel].kind == :bypass {
    site.vessel == bypass_in(body, pile, place, reach)
  }

  var vessel = pile.top?.vessel else (try body.site_near(place, reach)).vessel
  if body.vessels[vessel].kind == :bypass { vessel = try bypass_in(body, pile, place, reach) }
  if vessel == heart { return none }
  Site { vessel, point: body.vessels[vessel].course.nearest(place).0 }
}

// ## Bypass

// Fails with a bypass.Refusal if there's none within reach.
pub fn remove_bypass(edit body: World, place: Vec2, tolerance: Tolerance) {
  // It's the bypass that was clicked that goes, and a miss changes nothing.
  spec clicked = bypass_at(old body, place, tolerance)
  claim fails == (clicked is none)
  claim if fails { identical(body, old body) }
  claim if clicked is some(gone) { body.has_lost_only(gone, old body) }

  graft = bypass_at(body, place, tolerance) else fail bypass.Refusal.none_there
  body.remove_bypass(graft)
}

fn bypass_at(body: World, place: Vec2, tolerance: Tolerance) -> Size? {
  bypass_in(body.network, paint.drawn(body.network, body.calibers, place), place, tolerance.reach)
}

// One line that's drawn twice can differ by rounding, so distances that are this close are a tie.
const tie: F32 = 0.01

// Of the bypasses under a click, or else of those within reach, it takes the one whose middle line
// is nearest, or on a tie, the last drawn.
fn bypass_in(body: Network, pile: Pile, place: Vec2, reach: F32) -> Size? {
  claim if result is some(k) { body.has(k) and body.vessels[k].kind == :bypass }

  all = body.vessels_of([:bypass])
  under = all.filter(k => pile.paints.any(found => found.vessel == k))
  near = if under.is_empty() {
    all.filter(k => body.vessels[k].clearance(place).1 < reach)
  } else {
    under
  }

  least = try near.map(k => body.vessels[k].course.distance_to(place)).min()
  near.last_where(k => body.vessels[k].course.distance_to(place) <= least + tie)
}

// ## Pinch

// Makes a pinch or lets one go, and returns which. It's none for a miss.
pub fn pinch(edit body: World, place: Vec2, tolerance: Tolerance) -> Deed? {
  // It's the vessel that the cursor has ringed that's pinched or let go, and no other.
  spec ringed = pinch_site(old body, place, tolerance)
  claim every k, state in old body.calibers {
    if ringed?.vessel == k {
      (body.calibers[k].pinch is none) != (state.pinch is none)
    } else {
      body.calibers[k].pinch == state.pinch
    }
  }

  // A click that makes a pinch is undone by another at the same place.
  claim if ringed is some(site) and (old body.calibers)[site.vessel].pinch is none {
    if pinch_site(body, place, tolerance) returns again { again == site }
  }

  site = try pinch_site(body, place, tolerance)
  body.toggle_pinch(site)
  prove identical(caliber.widths(body.calibers), caliber.widths(old body.calibers))
  if body.calibers[site.vessel].pinch is none { :release } else { :pinch }
}

// The pinch that a click here would undo, or else the one that it would make.
pub fn pinch_site(body: World, place: Vec2, tolerance: Tolerance) -> Site? {
  claim if result is some(site) { site.vessel != heart and body.network.has(site.vessel) }

  // A click on a clip is always meant for a clip that's there, and never makes another.
  claim every k, state in body.calibers {
    if state.pinch is some(point)
        and Clip(body.network, Site { vessel: k, point }, tolerance.blur).covers(place) {
      result is some(site)
        and body.calibers[site.vessel].pinch == site.point
        and Clip(body.network, site, tolerance.blur).covers(place)
    }
  }

  // Unless it finds a clip, it takes the vessel that it would if there were no clips at all.
  spec aimed = site_in(
    body.network,
    paint.unclipped(body.network, caliber.widths(body.calibers), place),
    place,
    tolerance.reach,
  )?.vessel
  claim if result is none { aimed is none }
  claim if result is some(site) and body.calibers[site.vessel].pinch is some(point) {
    site.point == point and (aimed == site.vessel or finds_clip(body, site, place, tolerance))
  }

  claim if result is some(site) and body.calibers[site.vessel].pinch is none {
    aimed == site.vessel and every vessel, state in body.calibers {
      if state.pinch is some(point) {
        not finds_clip(body, Site { vessel, point }, place, tolerance)
      }
    }
  }

  clips = body.pinches()
  if clip_on_top(body.network, clips, place, tolerance.blur) is some(site) { return site }

  // A pinched vessel keeps the places that its squeeze has uncovered, or a second click on one of
  // them would shut a neighbor.
  pile = paint.unclipped(body.network, caliber.widths(body.calibers), place)
  if pile.top is none and clip_in_reach(body.network, clips, place, tolerance.reach) is some(site) {
    return site
  }

  Site { vessel, point } = try site_in(body.network, pile, place, tolerance.reach)

  // A pinch stays clear of the junctions, so that it's plain which vessel is shut.
  inner = point.clamp(2, body.network.vessels[vessel].course.piece_count() - 2)
  Site { vessel, point: body.calibers[vessel].pinch else inner }
}

// Of the clips at these sites, the one that a place is on. Later ones are drawn over earlier ones.
fn clip_on_top(body: Network, sites: [Site], place: Vec2, blur: F32) -> Site? {
  claim (result is none) == sites.all(site => not Clip(body, site, blur).covers(place))
  claim if result is some(site) { sites.has(site) and Clip(body, site, blur).covers(place) }

  sites.last_where(site => Clip(body, site, blur).covers(place))
}

// Of the clips at these sites, the one whose middle is nearest, if that's within reach.
fn clip_in_reach(body: Network, sites: [Site], place: Vec2, reach: F32) -> Site? {
  in_reach = sites.filter(site => (body.place_of(site) - place).length() < reach)
  in_reach.min_by(site => (body.place_of(site) - place).length())
}

// Whether a click is on a clip at this site, or on bare tissue that's within reach of it.
spec fn finds_clip(body: World, site: Site, place: Vec2, tolerance: Tolerance) -> Bool {
  is_bare = paint.unclipped(body.network, caliber.widths(body.calibers), place).top is none
  Clip(body.network, site, tolerance.blur).covers(place)
    or (is_bare and (body.network.place_of(site) - place).length() < tolerance.reach)
}
