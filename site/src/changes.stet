// The changes that students can make to the world. click/click.stet finds where a click makes one.
part of world

pub fn World.allow_cramps(edit self, is_allowed: Bool) { @has_cramps = is_allowed }

// Whether there's a pinch, a bypass, or tissue that Work has left working. A cramp doesn't count.
pub fn World.has_student_work(self) -> Bool {
  @calibers.any(state => state.pinch is not none)
    or @network.in_body.any(k => @network.vessels[k].kind == :bypass)
    or @tissue.patches.any(patch => patch.brushed > 0)
}

// ## Work and Rest

pub fn World.work(edit self, stroke: Stroke) {
  claim @is_same_outside(stroke, old self)

  @tissue.work(stroke)
}

pub fn World.rest(edit self, stroke: Stroke) {
  claim @is_same_outside(stroke, old self)

  @tissue.rest(stroke)
}

// Whether nothing has changed since, but for the tissue that this stroke crosses.
pub spec fn World.is_same_outside(self, stroke: Stroke, earlier: World) -> Bool {
  identical(self, World { ..earlier, tissue: @tissue })
    and @tissue.is_same_outside(stroke, earlier.tissue)
}

// ## Pinch

// Pinches a vessel at this site, or lets it go if it's pinched already.
pub fn World.toggle_pinch(edit self, site: Site) {
  proved require site.vessel != network.heart and @network.has(site.vessel)
  spec was = (old @calibers)[site.vessel]
  spec now = Caliber { ..was, pinch: if was.pinch is none { site.point } else { none } }
  claim identical(@calibers, (old @calibers).with_item_at(site.vessel, now))

  edit state = @calibers[site.vessel]
  state.pinch = if state.pinch is none { site.point } else { none }

  // Until its blood stops, a pinched vessel breaks World's claim, so this can't call solve_flow.
  @flow = Flow.through(@network, @calibers, @blood.lanes)
}

pub fn World.pinches(self) -> List<Site> {
  // The picture draws its clips from this list, which has every pinch and nothing else.
  claim every site in result { @calibers[site.vessel].pinch == site.point }
  claim every k, state in @calibers {
    if state.pinch is some(point) { result.has(Site { vessel: k, point }) }
  }

  var sites = List<Site>()
  for vessel, state in @calibers {
    if state.pinch is some(point) { sites.push(Site { vessel, point }) }
  }

  sites
}

// Whether no pinch has been made, moved or let go since.
pub spec fn World.has_same_pinches(self, earlier: World) -> Bool {
  @calibers.size >= earlier.calibers.size
    and every k, state in @calibers { state.pinch == earlier.calibers.get(k)?.pinch }
}

// ## Bypass

// Fails with a bypass.Refusal if the trail won't do.
pub fn World.add_bypass(edit self, trail: [Vec2]) {
  claim if fails { identical(self, old self) }
  claim if succeeds {
    spec count = old @network.vessels.size
    @network.vessels.size == count + 1
      and @network.vessels[count].kind == :bypass
      and @network.has(count)
      and identical(@network.vessels[..count], old @network.vessels)
      and identical(@calibers[..count], old @calibers)
      and identical(@tissue, old @tissue)
  }

  graft = bypass.along(@network, @pinches(), trail)
  @network.add(graft)

  // A vessel never loses its place, so only a new bypass changes the lengths of these lists.
  file = filling.empty_lane(graft)
  @blood.add_lane(file.length, file.spacing)
  @calibers.push(Caliber {})
  @walls.push(Wall(@network, @walls.size, @tissue))
  @solve_flow()
}

// The end of body/network.stet says what it means for a bypass to be out.
pub fn World.remove_bypass(edit self, graft: Size) {
  proved require @network.has(graft) and @network.vessels[graft].kind == :bypass
  claim @has_lost_only(graft, old self)

  @network.take_out(graft)
  @calibers[graft] = Caliber {}
  @solve_flow()
}

// Whether this bypass has gone since, with its clip, and left the other vessels and the tissue as
// they were.
pub spec fn World.has_lost_only(self, graft: Size, earlier: World) -> Bool {
  @network.vessels.size == earlier.network.vessels.size
    and graft < @network.vessels.size
    and @network.vessels[graft].is_out
    and @calibers[graft].pinch is none
    and identical(@tissue, earlier.tissue)
    and every k, vessel in earlier.network.vessels {
      k == graft
        or (identical(@network.vessels[k], vessel) and identical(@calibers[k], earlier.calibers[k]))
    }
}

// Whether a bypass that's out is empty and still.
spec fn World.has_drained(self, vessel: Int) -> Bool {
  file = @blood.lanes.get(vessel) else return false
  vessel != network.heart
    and not @network.has(vessel)
    and file.cells.is_empty()
    and @flow.is_still(vessel)
}
